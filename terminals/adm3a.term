# A Lear Siegler ADM-3A, which can't erase anything less than the whole screen.
size 80 24
baud 1200
margin wrap

home             \x1e
goto             \e={row+31:byte}{column+31:byte}
carriage_return  \r
up               \x0b
right            \x0c
left             \b
linefeed         \n
clear            \x1a
fill             \0
