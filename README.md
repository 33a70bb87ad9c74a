# What the Failures Shared

A TCP server that finds the combinations of request attributes that explain an error spike.
