# Night at the Stables

A hidden-role game for six to twelve friends, played over TCP with a line-by-line client.
