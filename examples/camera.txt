# One photograph, on a chip where not every task suits every core.
core big speed=4 count=2
core little speed=1 count=2
cost steal=20 transfer=200

# A driver has to stay on the little cores.
task sensor  units=1000  checkpoint=500 on=little

# Vector code needs the big ones, and makes the most of them.
task denoise units=8000  checkpoint=500 after=sensor on=big speeds=big:8

# A copy is bound by memory, so moving it never pays. Finding faces partly is.
task copy    units=4000  checkpoint=500 after=sensor speeds=big:1
task faces   units=9000  checkpoint=500 after=sensor speeds=big:3

task sharpen units=8000  checkpoint=500 after=sensor
task store   units=500   checkpoint=500 after=denoise,copy,faces,sharpen on=little
