// A row of signal lamps, one for each signature that a module needs.
import icons { Icon }
import ../../share/subject { Step }
import ../../src/lines { Line, Status }
import ./progress { status_words }

pub view Lamps(lines: List<Line>) {
  <span class="lamps">
    for line in lines {
      words = "{line.step.title}: {status_words(line.status).lower_ascii()}"
      <span class="lamp is-{line.status.name}" role="img" aria-label={words} data-tip={words}>
        <StepIcon step={line.step}/>
      </span>
    }
  </span>
}

pub view StepIcon(step: Step) {
  match step {
    :track => <Icon name={icons.ruler}/>
    :wiring => <Icon name={icons.zap}/>
    :west => <Icon name={icons.arrow_left}/>
    :east => <Icon name={icons.arrow_right}/>
  }
}

pub view LampKey() {
  <ul class="lamp-key" aria-label="Key">
    for step in Step.all key step { <li><StepIcon step={step}/>{step.title}</li> }
    for status in Status.all key status {
      <li><span class="lamp is-{status.name}"></span>{status_words(status)}</li>
    }
  </ul>
}
