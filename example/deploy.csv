period,region,host,successes,failures
normal,ap,h1,990,10
normal,ap,h2,990,10
normal,ap,h3,990,10
normal,ap,h4,990,10
normal,eu,h1,990,10
normal,eu,h2,990,10
normal,eu,h3,990,10
normal,eu,h4,990,10
normal,us,h1,990,10
normal,us,h2,990,10
normal,us,h3,990,10
normal,us,h4,990,10
troubled,ap,h1,700,300
troubled,ap,h2,700,300
troubled,ap,h3,990,10
troubled,ap,h4,990,10
troubled,eu,h1,700,300
troubled,eu,h2,700,300
troubled,eu,h3,990,10
troubled,eu,h4,990,10
troubled,us,h1,990,10
troubled,us,h2,990,10
troubled,us,h3,990,10
troubled,us,h4,990,10
