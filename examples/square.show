# A lantern procession comes in from the west, circles the fountain, and leaves to the east.
# Places are x,y in metres, east and north of the fountain.
rate 25

lamp Fountain at 0,0     height 9  facing 90  pan -270..270 speed 90 tilt 0..100    speed 60 beam 10 reach 24
lamp Gate     at -34,9   height 10 facing 0   pan -270..270 speed 90 tilt -110..110 speed 60 beam 7  reach 36
lamp Library  at -20,-17 height 12 facing 90  pan -100..100 speed 90 tilt 0..100    speed 60 beam 6  reach 38
lamp Hall     at 4,22    height 14 facing 270 pan -100..100 speed 90 tilt 0..100    speed 60 beam 6  reach 38
lamp Market   at 20,-16  height 11 facing 90  pan -180..180 speed 60 tilt 0..100    speed 45 beam 7  reach 34
lamp Bridge   at 36,10   height 10 facing 180 pan -270..270 speed 90 tilt -110..110 speed 60 beam 7  reach 34

patch Fountain universe 0 address 1  pan 1,2 -270..270 tilt 3,4 -125..125 shutter 6 closed 0 open 255 hold 7=255
patch Gate     universe 0 address 17 pan 1,2 -270..270 tilt 3,4 -125..125 shutter 6 closed 0 open 255 hold 7=255
patch Library  universe 0 address 33 pan 1,2 -270..270 tilt 3,4 -125..125 shutter 6 closed 0 open 255 hold 7=255
patch Hall     universe 1 address 1  pan 1,2 -270..270 tilt 3,4 -125..125 shutter 6 closed 0 open 255 hold 7=255
patch Market   universe 1 address 17 pan 1,2 -270..270 tilt 3,4 -125..125 shutter 6 closed 0 open 255 hold 7=255
patch Bridge   universe 1 address 33 pan 1,2 -270..270 tilt 3,4 -125..125 shutter 6 closed 0 open 255 hold 7=255

dark Homes   height 9 corners -30,17 -8,17 -8,25 -30,25
dark Hospice height 8 corners 16,17 32,17 32,25 16,25
dark Stables height 4 corners -8,-25 8,-25 8,-19 -8,-19
dark Ponies  height 2 corners 27,-6 31,-6 31,-2.6 27,-2.6

route Dragon height 2
  20:00:00 -42,0
  20:00:30 -14,-2
  20:00:38 -8,-8
  20:00:46 0,-11
  20:00:54 8,-8
  20:01:02 11,0
  20:01:10 8,8
  20:01:18 0,11
  20:01:26 -8,8
  20:01:34 -11,0
  20:01:42 -8,-8
  20:01:50 0,-11
  20:01:58 8,-8
  20:02:08 16,-1
  20:02:36 42,0

route Drummers height 1.2
  20:00:18 -42,0
  20:00:48 -14,-2
  20:00:56 -8,-8
  20:01:04 0,-11
  20:01:12 8,-8
  20:01:20 11,0
  20:01:28 8,8
  20:01:36 0,11
  20:01:44 -8,8
  20:01:52 -11,0
  20:02:00 -8,-8
  20:02:08 0,-11
  20:02:16 8,-8
  20:02:26 16,-1
  20:02:54 42,0

route Stilts height 2.5
  20:00:40 -42,2
  20:01:20 -15,6
  20:01:50 -15,6  # They wait for the others to go by.
  20:02:10 0,13
  20:02:34 18,5
  20:03:04 42,3
