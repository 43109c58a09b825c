// Names the untested spot where the resident spends the most hours, and takes their report there.
import icons { Icon }
import ../../share/coverage { Square }
import ../../share/forecast { Stay }
import ../../share/hours { with_unit }
import ./place_label { OnlyYou }
import ./verdict { carrier_noun }

pub view NextTest(to_test: Stay?, has_unticked: Bool, on.pick: Square) {
  <div class="card finding next-test">
    <p class="eyebrow"><Icon name={icons.phone_outgoing}/>"Where to test next"</p>
    if to_test is some(stay) {
      <h2>
        "{stay.place_name}, {stay.spot.setting.name}"
        if stay.is_own { " " <OnlyYou/> }
      </h2>
      <p class="muted">"At {with_unit(stay.hours)} a week, it's your biggest untested spot."</p>
      <div class="row">
        for entry in stay.statuses if entry.status is :untested {
          <button
            class="primary"
            on.click={on.pick(Square { spot: stay.spot, carrier_id: entry.carrier_id })}
          >
            "Test {entry.carrier_name}"
          </button>
        }
      </div>
      <small class="muted">
        if stay.is_own {
          "Only you see tests at your own places."
        } else {
          "Moderators see where you test, so they may guess that you spend time there. They never see your hours."
        }
      </small>
    } else {
      <h2>"All your spots have been tested"</h2>
      <p class="muted">
        "Every {carrier_noun(has_unticked)} has a result wherever you spend the week."
      </p>
    }
  </div>
}
