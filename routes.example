# group NAME ATTEMPTS per PERIOD [suspend FAILS for PAUSE]
group direct 30 per 1s suspend 5 for 30s
group night 100 per 10s
group backup 5 per 1s

# route PREFIX DAYS@START-END GROUP... [+shorter]
route 4420 mon-fri@06:00-22:00 direct backup
route 44 daily@22:00-06:00 night direct backup
route default daily@00:00-24:00 backup
