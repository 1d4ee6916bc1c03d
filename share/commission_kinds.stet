// The commissions that a host can choose from.
import ./rug_sizes { RugSize }

pub const place_count = 4

// `sizes` are the rugs for its places, in the order that they're woven.
pub table CommissionKind | title: Str             | goal: Int | sizes: [RugSize; place_count] {
  inn                    | "The village inn"      | 135       | [:doormat, :doormat, :runner, :runner]
  merchant               | "The merchant's house" | 158       | [:doormat, :runner, :runner, :palace]
  sultan                 | "The sultan's hall"    | 190       | [:runner, :palace, :palace, :palace]
}

pub fn CommissionKind.perfect_total(self) -> Int { @sizes.sum(size => size.perfect_score()) }

expect CommissionKind.all.map(kind => kind.perfect_total()) == [150, 171, 204]
