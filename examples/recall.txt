# A's burst spills into B. Then B gets a burst of its own, and pushes A's blocks onward to C.
node A memory=60 disk=1
node B memory=80 disk=1
node C memory=80 disk=1
neighbors A B
neighbors B C

burst A rate=4 at=100 for=30
burst B rate=4 at=132 for=15
