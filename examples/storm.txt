# Two days at a base with one machine. A storm takes most of the first window, and then a
# generator fault slows the machine down.
machines base=1 mainland=8

window at=2h  for=3h  rate=1MB/s   reserved=250kB/s
window at=14h for=90m rate=400kB/s reserved=200kB/s

chain sea-ice at=1h size=1.5GB readers=base due=12h
  step calibrate base=1h  mainland=5m  output=1.4GB
  step forecast  base=5h  mainland=40m output=20MB

chain telescope at=0m size=200GB readers=mainland due=2d
  step filter base=90m mainland=10m output=3GB
  step map    base=2d  mainland=2h  output=400MB
  step fit    base=3d  mainland=3h  output=2MB

chain seismic at=16h size=2GB readers=mainland due=12h
  step detect base=4h mainland=15m output=50MB
  step locate base=2h mainland=10m output=1MB

outage at=3h for=5h
slowdown site=base at=17h for=1d speed=20%
noise lost=2% late=1% repeated=1%
