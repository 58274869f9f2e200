U.S.
S. Ct. | Sup. Ct.
L. Ed.
L. Ed. 2d
F.2d
F.3d
F.4th
F. Supp.
F. Supp. 2d
F. Supp. 3d
F. App'x | Fed. Appx.
WL
