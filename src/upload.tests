import ./refusal { Refusal }

const header = "period,region,successes,failures\n"

test "rows with the same values are added, whatever the order of the columns" {
  upload =
    parse("failures,os,period,successes\n1,\"a,b\",normal,9\n2,c,troubled,8\n3,\"a,b\",normal,7")
  expect upload.attributes.map(it => (it.name, it.values)) == [("os", ["a,b", "c"])]
  expect upload.cells.values() == [
    Periods { normal: Counts { successes: 16, failures: 4 } },
    Periods { troubled: Counts { successes: 8, failures: 2 } },
  ]
}

test "a bad row is refused, with its line" {
  row = each(
    "later,eu,1,1",
    "normal,eu,-1,1",
    "normal,eu,1.5,1",
    "normal,eu,1,",
    "normal,eu,1,99999999999999999999",
    "normal,eu,1",
    "normal,e\tu,1,1",
    "normal,{"e".repeat(201)},1,1",
  )

  _ = parse("{header}troubled,eu,1,1\n{row}\nnormal,eu,1,1\n") catch e {
    expect e.code == :bad_data and e.message.contains("line 3")
    return
  }

  panic("the row was accepted")
}

test "a bad header, or an empty period, is refused" {
  text = each(
    "",
    "period,successes\nnormal,1\ntroubled,1",
    "period,a,a,successes,failures\nnormal,x,x,1,1\ntroubled,x,x,1,1",
    "period,a=b,successes,failures\nnormal,x,1,1\ntroubled,x,1,1",
    "period,,successes,failures\nnormal,x,1,1\ntroubled,x,1,1",
    "{header}normal,eu,1,1\ntroubled,eu,0,0",
    "{header}troubled,eu,1,1",
  )
  expect parse(text) fails Refusal { code: :bad_data, .. }
}

test "too many requests or attributes are refused" {
  most = "{header}normal,eu,{max_requests - 1},0\ntroubled,eu,0,1\n"
  expect parse(most).total.troubled.failures == 1
  expect parse("{most}troubled,us,1,0") fails Refusal { code: :too_large, .. }
  expect parse("period,successes,failures,a,b,c,d,e,f,g,h,i,j,k,l,m") fails Refusal {
    code: :too_large,
    ..,
  }
}
