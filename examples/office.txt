# The office in exchange.txt, with each allowed pair written out.
Ann: Cy, Di, Ed
Bob: Cy, Di, Flo
Cy: Ann, Bob, Di, Ed, Flo
Di: Ann, Bob, Cy, Ed
Ed: Ann, Bob, Cy, Di, Flo
Flo: Ed
