# xterm, tmux and most other emulators of today. It sends no \n, so its streams can go through a
# tty that turns \n into \r\n.
size 80 24
baud 9600
margin deferred
charset utf8

home              \e[H
goto              \e[{row};{column}H
goto_row          \e[{row}d
goto_column       \e[{column}G
carriage_return   \r
up                \e[{count}A
down              \e[{count}B
right             \e[C
right             \e[{count}C
left              \b
left              \e[{count}D
linefeed          \eD
newline           \eE
reverse_linefeed  \eM

erase_all         \e[2J
erase_below       \e[J
erase_right       \e[K
erase_left        \e[1K
erase_chars       \e[{count}X

scroll_up         \e[S
scroll_up         \e[{count}S
scroll_down       \e[T
scroll_down       \e[{count}T
insert_lines      \e[L
insert_lines      \e[{count}L
delete_lines      \e[M
delete_lines      \e[{count}M
insert_chars      \e[@
insert_chars      \e[{count}@
delete_chars      \e[P
delete_chars      \e[{count}P

fill              \0

color default         \e[m
color black           \e[30m
color red             \e[31m
color green           \e[32m
color yellow          \e[33m
color blue            \e[34m
color magenta         \e[35m
color cyan            \e[36m
color white           \e[37m
color bright_black    \e[90m
color bright_red      \e[91m
color bright_green    \e[92m
color bright_yellow   \e[93m
color bright_blue     \e[94m
color bright_magenta  \e[95m
color bright_cyan     \e[96m
color bright_white    \e[97m
