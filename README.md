# Pit Wall Wedge Check

`wedgecheck` intersects every pair of measured rock fractures, to find wedges that could slide out
of the walls above a mine's haul roads.
