# A mezzanine on five columns and the wall of a stair, in m and kN. No edge is supported.
corner 0 0 free
corner 12 0 free
corner 12 7 free
corner 0 7 free

column 0.4 by 0.4 at 1 1         # cast in
column 0.4 by 0.4 at 6 1
column 0.4 by 0.4 at 11 1
column at 1 6                    # steel posts
column at 6 6
wall from 10 4.5 to 10 7         # beside the stair

bottom 30 30
top 30 30

uniform 7.5
point 40 at 3.5 3.5              # a pallet
