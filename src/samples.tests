// Oils and recipes that several modules' tests use.
import ./oil { Oil }

pub const mild = Oil { acidity: 0.20, fruitiness: 3, harvest: 2026, cost: 8 }
pub const sharp = Oil { acidity: 0.80, fruitiness: 6, harvest: 2025, cost: 5 }
