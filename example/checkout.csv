period,region,version,device,successes,failures
normal,eu,1,phone,9900,100
normal,eu,2,phone,9900,100
normal,us,1,phone,9900,100
normal,us,2,phone,9900,100
normal,eu,1,Smart TV,1980,20
normal,eu,2,Smart TV,990,10
normal,us,1,Smart TV,1980,20
normal,ap,1,phone,1980,20
normal,ap,1,kiosk,160,40
troubled,eu,1,phone,9900,100
troubled,eu,2,phone,7000,3000
troubled,us,1,phone,9900,100
troubled,us,2,phone,9900,100
troubled,eu,1,Smart TV,1800,200
troubled,eu,2,Smart TV,650,350
troubled,us,1,Smart TV,1800,200
troubled,ap,1,phone,1980,20
troubled,ap,1,kiosk,3200,800
