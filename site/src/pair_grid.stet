// Every duty against every other, which makes it easy to see a pair that has been missed.
import ../../src/conflicts { Pair }
import ../../src/duties { ListedDuty }
import ../../src/pairs { ListedPair }
import ./pair_parts { risk_label }

// Each pair has one square, below the diagonal. A column's heading is just above its squares.
// `duties` are in the order of their ids, as the two in a Pair are.
pub view PairGrid(duties: List<ListedDuty>, forbidden: List<ListedPair>, on.pick: Pair) {
  live risks = Map.of(forbidden, listed => (listed.pair.ids, listed.concern.risk))

  <p class="muted">
    "H, M and L are pairs of high, medium and low risk. Choose a square to forbid its pair, or to change it."
  </p>
  <div class="pair-grid">
    <table aria-label="Every pair of duties">
      <tbody>
        for row, duty in duties {
          <tr>
            <th scope="row">{duty.wording.name}</th>
            for other in duties[..row] {
              pair = Pair { first: other.id, second: duty.id }
              risk = @risks.get(pair)
              <td>
                <button
                  class="plain"
                  data-risk={risk?.name}
                  data-tip="{other.wording.name} and {duty.wording.name}"
                  aria-label="{other.wording.name} and {duty.wording.name}: {risk.map(it => "{it.name} risk") else "allowed"}"
                  on.click={on.pick(pair)}
                >
                  if risk is some(level) { "{risk_label(level).first_bytes(1)}" }
                </button>
              </td>
            }
            <th class="diagonal" scope="col" colspan={duties.size - row}>{duty.wording.name}</th>
          </tr>
        }
      </tbody>
    </table>
  </div>
}
