# The same office, as its organizer knows it.
exchange
household: Ann, Bob
people: Cy, Di, Ed, Flo
Ann never: Flo
Bob never: Ed
Di never: Flo
Flo only: Ed
