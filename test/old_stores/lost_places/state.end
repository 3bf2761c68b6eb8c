
67230561 20223 34 2 5124
