climber,route,outcome
Ann,Blue Slab,success
Ann,Red Arete,success
Ann,Black Roof,failure
Ann,Black Roof,success
Bo,Blue Slab,success
Bo,Red Arete,failure
Bo,Red Arete,success
Bo,Black Roof,failure
Cy,Blue Slab,failure
Cy,Blue Slab,success
Cy,Red Arete,failure
Di,Red Arete,success
Di,Black Roof,success
Eve,Kids' Ladder,success
Eve,Kids' Cave,failure
Eve,Kids' Cave,success
Flo,Kids' Ladder,success
Flo,Kids' Cave,failure
