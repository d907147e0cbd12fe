// What the user asks of every pattern, with --max-terms, --min-cases and --min-share.

pub type Count = Int where it >= 1
pub type Percent = Int where 1 <= it <= 100

pub data Limits { max_terms: Count = 3, min_cases: Count = 3, min_share: Percent = 50 }
