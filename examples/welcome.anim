# A title drops in, a ship sails by, and the news goes past on a ticker.
size 80 14
fps 10

sprite stars bright_black
  |   .                 *                          .               +          .

sprite title bright_yellow
  |__        __   _
  |\ \      / /__| | ___ ___  _ __ ___   ___
  | \ \ /\ / / _ \ |/ __/ _ \| '_ ` _ \ / _ \
  |  \ V  V /  __/ | (_| (_) | | | | | |  __/
  |   \_/\_/ \___|_|\___\___/|_| |_| |_|\___|

sprite ship bright_white
  |      |\
  |     /| \
  |    /_|__\
  |  \--------/

sprite sea blue
  |~~~~^~~~~~~~~^~~~~~~~~^~~~~~~~~^~~~~~~~~^~~~~~~~~^~~~~~~~~^~~~~~~~~^~~~~~~~~^~~~

sprite news green
  |*** Be kind to your neighbors. Backups run at 03:00. Type `help` to begin. ***

place stars 1 1
place sea 1 12
wait 3

place title 19 -4
move title to 19 2 over 6
wait 8

place ship -12 8
move ship to 58 8 over 70
place news 81 14
move news to 2 14 over 79
wait 79

repeat 3
  color title bright_red
  wait 3
  color title bright_yellow
  wait 3
end
