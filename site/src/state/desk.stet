// The register and the policy, which are saved in the browser, and what follows from them.
import storage
import ../rules/listing { AgentId }
import ../rules/policy { Policy }
import ../rules/survey
import ../sample/town
import ./calendar

live saved_register = storage.slot("register", town.sample(calendar.today))
live saved_policy = storage.slot("policy", Policy {})

pub live register = @saved_register.value
pub live policy = @saved_policy.value
pub live efforts = survey.all_efforts(@register, @policy.gap, calendar.viewed_day)
pub live on_site = survey.on_site(@efforts, @policy, calendar.viewed_day)

pub fn agent_name(id: AgentId) -> Text { @register.agents.get(id)?.name else "An agent" }

pub fn set_policy(chosen: Policy) { @saved_policy.set(chosen) }
