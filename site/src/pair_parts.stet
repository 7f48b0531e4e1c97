// How a forbidden pair and its risk are shown, wherever they come up.
import icons { Icon }
import extra/data_table { Column, FilterOption }
import ../../src/pairs { NamedPair }
import ../../src/state { Risk }

pub table risk_label(risk: Risk) -> Str {
  :high   => "High"
  :medium => "Medium"
  :low    => "Low"
}

pub fn risk_column(field: Str) -> Column {
  options = Risk.all.map(risk => FilterOption { value: risk.name, label: risk_label(risk) })
  data_table.column(field, "Risk", options: options[..])
}

pub fn pair_title(pair: NamedPair) -> Text { "{pair.first} and {pair.second}" }

// Two pairs can have the same title, so a table tells its rows apart by this.
pub fn pair_key(pair: NamedPair) -> Text { "{pair.ids.first} {pair.ids.second}" }

pub view RiskBadge(risk: Risk) {
  <span class="badge" class.danger={risk is :high} class.warning={risk is :medium}>
    {risk_label(risk)}
  </span>
}

pub view PairLabel(pair: NamedPair) {
  <span class="pair">
    <span><Icon name={icons.key_round}/>{pair.first}</span>
    <span><Icon name={icons.key_round}/>{pair.second}</span>
  </span>
}
