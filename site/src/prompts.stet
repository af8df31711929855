// What the first screen asks of the person who has opened it.
import icons { Icon }
import ../../src/attention { Attention }

pub view Prompts(waiting: Attention, is_coordinator: Bool) {
  if waiting.requests > 0 {
    <Prompt href="/teach" action="Answer">
      "{waiting.requests.with_noun("request to learn from you is", "requests to learn from you are")} waiting."
    </Prompt>
  }
  if waiting.suggestions > 0 {
    <Prompt href="/suggestions" action="See who">
      "{waiting.suggestions.with_noun("pair", "pairs")} could be introduced today."
    </Prompt>
  }
  if waiting.fluency_claims > 0 {
    <Prompt href="/languages" action="Confirm">
      "{waiting.fluency_claims.with_noun("speaker asks", "speakers ask")} to be confirmed."
    </Prompt>
  }
  if waiting.is_new and not is_coordinator { <FirstSteps/> }
}

view Prompt(action: Str, children: view(), ...a) {
  <div class="card row prompt"><p>children()</p><a class="button end" ...>{action}</a></div>
}

view FirstSteps() {
  <div class="columns">
    <a class="card first-step" href="/learn">
      <Icon name={icons.sprout}/>
      <strong>"I'd like to learn"</strong>
      <span class="muted">"Tick your interests, and we'll look for a speaker."</span>
    </a>
    <a class="card first-step" href="/teach">
      <Icon name={icons.speech}/>
      <strong>"I'm a fluent speaker"</strong>
      <span class="muted">"List the subjects that you're willing to pass on."</span>
    </a>
  </div>
}
