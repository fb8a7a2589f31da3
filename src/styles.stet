import extra/tui { Style }
import ./verdict { Verdict }

pub const plain = Style {}
pub const muted = Style { dim: true }
pub const heading = Style { bold: true }
pub const good = Style { color: :green }
pub const caution = Style { color: :yellow }
pub const bad = Style { color: :red, bold: true }

pub fn for_verdict(verdict: Verdict) -> Style {
  match verdict {
    :no_orders => muted
    :fits => good
    :fits_with_outings(_) => caution
    :short(_, _) => bad
  }
}
