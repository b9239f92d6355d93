# A warehouse mezzanine, in m and kN. Each corner names the support of the edge that follows it.
corner 0 0 free      # the loading edge
corner 6 0 free      # cut back for the stairs
corner 8 2 simple    # a steel beam
corner 8 5 fixed     # cast into the back wall
corner 0 5 simple    # a block wall

bottom 48 30         # kNm/m, from the bars along x and along y
top 20 40

uniform 4.8                      # self-weight
uniform 2.5                      # people and light storage
patch 7.5 from 1 3 to 7 4.5      # shelving
point 25 at 3 0.4                # a pallet, just set down
line 1.2 from 0 0 to 6 0         # the gate and handrail
