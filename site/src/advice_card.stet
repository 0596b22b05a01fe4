// Tells the worker which neighbor to measure next, and what each candidate predicts.
import icons { Icon }
import ./advice { Advice, Forecast, Target }
import ./census { Census }
import ./words

const most_forecasts = 6

pub view AdviceCard(suggested: Advice, so_far: Census, candidate_count: Int, on.follow, on.skip) {
  <div class="advice panel">
    <p class="eyebrow"><Icon name={icons.ruler}/>"Measure next"</p>
    <h2>{heading(suggested.target)}</h2>
    if suggested.target is :tagged(tag) and so_far.stem_with(tag) is some(stem) {
      <p class="hint">"Look for {words.as_recorded(stem)}."</p>
    } else {
      <p class="hint">
        "Pass over any that you've taped. Note its tag, or else its species and diameter."
      </p>
    }
    <p class="reason">{reason(suggested, candidate_count)}</p>
    <ul class="forecasts" aria-label="What the tape should read">
      for forecast in suggested.forecasts[..min(suggested.forecasts.size, most_forecasts)] {
        <ForecastRow forecast={forecast} names_tree={suggested.target is :nearest(_)}/>
      }
    </ul>
    if candidate_count > most_forecasts {
      <p class="hint">"…and {candidate_count - most_forecasts} more."</p>
    }
    <div class="row">
      <button class.primary={candidate_count > 1} on.click={on.follow()}>"Measure it"</button>
      <button class="ghost" on.click={on.skip()}>"Suggest another"</button>
    </div>
  </div>
}

// The nearest tree differs from one candidate to the next, and its looks say as much as its
// distance.
view ForecastRow(forecast: Forecast, names_tree: Bool) {
  <li>
    <span>"If it's {forecast.candidate} "</span>
    match forecast.prospect {
      :seen(seen) => {
        <span><span class="tape" style.width="{seen.distance * 100 / advice.reach}%"></span></span>
        <b>{words.distance(seen.distance)}</b>
        if names_tree {
          <small class="expected">"to {seen.stem.tag}: {words.described(seen.stem)}"</small>
        }
      }
      :none_in_reach => <small>"none within {words.distance(advice.reach)}"</small>
      :depends => <small class="depends">"It depends on which tree you taped."</small>
    }
  </li>
}

fn heading(target: Target) -> Text {
  match target {
    :tagged(tag) => "The tree tagged {tag}"
    :nearest(wanted) => "The nearest {wanted?.label else "tree"}"
  }
}

fn reason(suggested: Advice, candidate_count: Int) -> Text {
  if candidate_count == 1 { return "This tape would be a check on the match." }
  if suggested.is_decisive {
    return "Whatever the tape reads, at most one candidate will be left."
  }

  "Here's what you should find at each candidate."
}
