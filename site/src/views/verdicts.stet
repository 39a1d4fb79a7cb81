// A listing's badges, and the reasons for them.
import icons { Icon }
import ../rules/badges { Audit, Verdict }
import ../rules/home { Home }
import ../rules/survey { Origin }
import ../state/calendar
import ../words/findings { findings, left_up }

pub view Badges(audit: Audit, home: Home) {
  <span class="flags">
    <Badge label="New" verdict={audit.new}/>
    <Badge label="Reduced" verdict={audit.reduced}/>
    if left_up(audit, home, calendar.viewed_day) is some(found) {
      <span class="flag left-up">{found.mark}</span>
    }
  </span>
}

view Badge(label: Str, verdict: Verdict) {
  match verdict {
    :absent => {}
    :deserved => <span class="flag deserved"><Icon name={icons.check}/>{label}</span>
    :undeserved => <span class="flag undeserved">
      <Icon name={icons.x}/><s>{label}</s><span class="sr-only">" (not deserved)"</span>
    </span>
    :missed => <span class="flag missed">
      <Icon name={icons.plus}/>{label}<span class="sr-only">" (earned, but not shown)"</span>
    </span>
  }
}

pub view Findings(audit: Audit, origin: Origin, home: Home) {
  <ul class="findings">
    for at, finding in findings(audit, origin, home, calendar.viewed_day) key at {
      <li class="finding-{finding.tone.name}">{finding.text}</li>
    }
  </ul>
}
