curvature-components 1
spacetime Kerr, M = 1, a = 1/2
coordinates t r x phi
point equator 0 3 0 0
point north 0 2 1/2 0

tensor g ab
symmetry ab = ba
at equator
  [t,t] = -1/3
  [t,phi] = -1/3
  [r,r] = 36/13
  [x,x] = 9
  [phi,phi] = 113/12
at north
  [t,t] = -1/65
  [t,phi] = -24/65
  [r,r] = 65/4
  [x,x] = 65/12
  [phi,phi] = 3459/1040

tensor R abcd
symmetry abcd = -bacd
symmetry abcd = -abdc
symmetry abcd = cdab
identity abcd + acdb + adbc = 0
at equator
  [t,r,t,r] = -1/13
  [t,r,r,phi] = -7/78
  [t,x,t,x] = 5/36
  [t,x,x,phi] = 29/72
  [t,phi,t,phi] = 13/108
  [r,x,r,x] = -12/13
  [r,phi,r,phi] = -155/156
  [x,phi,x,phi] = 917/144
at north
  [t,r,t,r] = -85888/274625
  [t,r,t,x] = -18336/274625
  [t,r,r,phi] = -222528/274625
  [t,r,x,phi] = -106196/274625
  [t,x,t,x] = 15616/164775
  [t,x,r,phi] = -56536/274625
  [t,x,x,phi] = 27328/54925
  [t,phi,t,phi] = 5856/274625
  [t,phi,r,x] = 764/4225
  [r,x,r,x] = -1952/195
  [r,phi,r,phi] = -1701168/274625
  [r,phi,x,phi] = -58446/274625
  [x,phi,x,phi] = 225944/54925

end
