# Ann and Bob are a couple, and Flo is new and only knows Ed.
exchange
household: Ann, Bob
people: Cy, Di, Ed, Flo
Ann never: Flo
Bob never: Ed
Di never: Flo
Flo only: Ed
