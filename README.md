# Paced by Those Who Matter

A TCP broker that slows a publisher according to a rule about which readers must keep up, while the others fall behind with marked gaps.
