// Why a call was refused. A program goes by the code, and a person by the message.

pub type Code =
  | bad_request  // The call's words are wrong.
  | bad_data     // The uploaded CSV is wrong.
  | too_large    // A line or an upload is over a limit.
  | exists       // That name is in use.
  | unknown      // There's no such incident, search, attribute or value.
  | full         // The server has no room.

pub data Refusal { code: Code, message: Text }

pub fn refuse(code: Code, take message: Text) -> never { fail Refusal { code, message } }
