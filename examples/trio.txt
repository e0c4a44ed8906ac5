# Nobody crashes, so everyone knows of Cy's 3 after one round. Try --depth and --why 1 to see why
# that's still too soon to decide.
limit 1

Ada starts with 7
Bob starts with 5
Cy starts with 3
