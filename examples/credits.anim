# Names roll up the screen, behind a heading that stays put.
size 80 24
fps 4

sprite names
  |Ada ............... keeps the lights on
  |Grace ............. found the first bug
  |Dennis ............ wrote the manual
  |Ken ............... read the manual
  |
  |Barbara ........... tidied the types
  |Edsger ............ took the short way
  |Radia ............. untangled the network
  |Margaret .......... landed it safely
  |
  |           ...and you. Welcome aboard!

sprite heading cyan
  |================ THANKS TO ================

place heading 19 2
place names 20 25
wait 2
move names to 20 5 over 20
