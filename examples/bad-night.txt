# Four readout computers in a ring, at ten ticks a second. After three quiet hours, east gets a
# burst while the network is misbehaving. Then one of its lenders gets a burst, and the other crashes.
node north memory=400 disk=4
node east  memory=400 disk=4
node south memory=400 disk=4
node west  memory=400 disk=4
neighbors north east
neighbors east south
neighbors south west
neighbors west north

calibration north rate=1 every=10 at=0 for=144000
calibration east  rate=1 every=10 at=0 for=144000
calibration south rate=1 every=10 at=0 for=144000
calibration west  rate=1 every=10 at=0 for=144000

burst east  rate=16 at=108000 for=85
burst north rate=12 at=108090 for=40
faults drop=10 repeat=5 delay=1 at=108000 for=300
crash south at=108200 for=30
