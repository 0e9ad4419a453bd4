# One video frame, on two fast cores and two slow ones.
core big speed=4 count=2
core little speed=1 count=2
cost steal=20 transfer=200

task parse  units=2000  checkpoint=500
task sky    units=6000  checkpoint=500  after=parse
task crowd  units=9000  checkpoint=500  after=parse
task audio  units=1800  checkpoint=2000 after=parse estimate=12000  # shorter than expected
task water  units=12000 checkpoint=500  after=parse state=100
task blend  units=4000  checkpoint=500  after=sky,crowd,water
task encode units=6000  checkpoint=500  after=blend,audio
