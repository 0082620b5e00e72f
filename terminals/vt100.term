# A DEC VT100. It's slow to erase, so those commands are padded.
size 80 24
baud 2400
margin deferred

home              \e[H
goto              \e[{row};{column}H
carriage_return   \r
up                \e[A
up                \e[{count}A
down              \e[{count}B
right             \e[C
right             \e[{count}C
left              \b
left              \e[{count}D
linefeed          \n
reverse_linefeed  \eM

erase_below       \e[J   length 15
erase_right       \e[K   length 4
erase_left        \e[1K  length 5

fill              \0
