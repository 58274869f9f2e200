// What the tests of several modules share.

import ./reading/reporters { Reporter }

pub fn reporters() -> List<Reporter> {
  abbreviations: List<Text> = ["U.S.", "L. Ed.", "F.2d", "F.3d", "F. Supp. 2d", "Cal. 3d", "WL"]
  abbreviations.map(abbreviation => Reporter { abbreviation })
    + [Reporter { abbreviation: "S. Ct.", variants: ["Sup. Ct."] }]
}
