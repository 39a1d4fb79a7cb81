// A listing's badges, and the reasons for them.
import icons { Icon }
import ../rules/badges { Audit, Verdict }
import ../rules/survey { Origin }
import ../words/findings { findings }

pub view Badges(audit: Audit) {
  <span class="flags">
    <Badge label="New" verdict={audit.new}/>
    <Badge label="Reduced" verdict={audit.reduced}/>
    if audit.is_left_up() { <span class="flag left-up">"Already sold"</span> }
  </span>
}

view Badge(label: Str, verdict: Verdict) {
  match verdict {
    :absent => {}
    :deserved => <span class="flag deserved"><Icon name={icons.check}/>{label}</span>
    :undeserved => <span class="flag undeserved">
      <Icon name={icons.x}/><s>{label}</s><span class="sr-only">" (not deserved)"</span>
    </span>
    :missed => <span class="flag missed">
      <Icon name={icons.plus}/>{label}<span class="sr-only">" (earned, but not shown)"</span>
    </span>
  }
}

pub view Findings(audit: Audit, origin: Origin) {
  <ul class="findings">
    for at, finding in findings(audit, origin) key at {
      <li class="finding-{finding.tone.name}">{finding.text}</li>
    }
  </ul>
}
