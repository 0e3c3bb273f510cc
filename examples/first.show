rate 25
lamp West at -10,6 height 8 facing 270 pan -270..270 speed 90 tilt 0..100 speed 60 beam 6 reach 16
lamp East at 10,6  height 8 facing 270 pan -270..270 speed 90 tilt 0..100 speed 60 beam 6 reach 16
dark Ponies height 2 corners 13,-3 16,-3 16,-1 13,-1

route Dragon height 2
  20:00:00 -20,0
  20:00:40 20,0
