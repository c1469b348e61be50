# Ann and Bob are a couple, and Flo is new and only knows Ed.
Ann: Cy, Di, Ed
Bob: Cy, Di, Flo
Cy: Ann, Bob, Di, Ed, Flo
Di: Ann, Bob, Cy, Ed
Ed: Ann, Bob, Cy, Di, Flo
Flo: Ed
