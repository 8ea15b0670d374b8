// The part of the reading about what the choices didn't settle.
import math { pi, tau }
import ./asking { Ask }
import ./choices { Choice, turn_count }
import ./citations { Evidence, Turns }
import ./dilemmas { Dilemma }
import ./extras { pair_of, takes_open_questions }
import ./findings { Finding }
import ./fortune { unsettled }
import ./story { said }
import ./wishes { Wish }
import ./words { capitalized }

pub view LooseEnds(choices: [Choice]) {
  live findings = unsettled(choices)
  live dilemma_count = @findings.count(finding => finding is :torn(_))
  live turns = if choices.size == turn_count { "twenty turns" } else { "{choices.size} turns" }

  if @findings.is_empty() { return }
  <section class="loose-ends">
    <header>
      <p class="eyebrow">"What you couldn't settle"</p>
      if @dilemma_count == 0 {
        <h2>"No dilemmas"</h2>
        <p>"None of your choices went round in a circle. But {@turns} can't ask everything."</p>
      } else {
        <h2>{@dilemma_count.with_noun("dilemma", "dilemmas")}</h2>
        <p>
          "Some of your choices go round in a circle, so no ranking can honor them all. "
          "That isn't a mistake. It may be the most interesting thing here."
        </p>
      }
    </header>
    <div class="cards">
      for i, finding in @findings key i {
        match finding {
          :torn(dilemma) => <DilemmaCard dilemma={dilemma}/>
          :left_open(a, b) => <OpenQuestion
            first={a.wish}
            second={b.wish}
            finding={finding}
            is_answerable={takes_open_questions(choices)}
          />
          else => {}
        }
      }
    </div>
  </section>
}

view DilemmaCard(dilemma: Dilemma) {
  <article class="dilemma">
    <Circle dilemma={dilemma}/>
    <div>
      <h3>"A dilemma"</h3>
      <ol>
        for choice in dilemma.circle key choice.turn {
          <li><Turns choices={[choice]}/> " " <span>{capitalized(said(choice))}</span></li>
        }
      </ol>
    </div>
  </article>
}

// Each arrow runs from a wish that was chosen to the one that it was chosen over.
view Circle(dilemma: Dilemma) {
  step = tau / F64(dilemma.circle.size)
  gap = min(0.4, step / 3.0)

  <svg viewBox="-50 -50 100 100" aria-hidden="true">
    for i, choice in dilemma.circle key i {
      (start, end) = (gap, step - gap)
      <g transform="rotate({(step * F64(i) - pi / 2.0).to_degrees()})" color={choice.chosen.color}>
        <circle cx="38" r={24.0 * gap} fill="currentColor"/>
        <path d="M{38.0 * start.cos()} {38.0 * start.sin()}A38 38 0 0 1 {38.0 * end.cos()} {38.0 * end.sin()}"/>
        <path d="M34 -5L38 0L42.5 -4.5" transform="rotate({end.to_degrees()})"/>
      </g>
    }
  </svg>
}

view OpenQuestion(first: Wish, second: Wish, finding: Finding, is_answerable: Bool) {
  <article class="question">
    <svg viewBox="-50 -50 100 100" aria-hidden="true">
      <circle cx="-36" r="9.6" fill={first.color}/>
      <text y="11" text-anchor="middle">"?"</text>
      <circle cx="36" r="9.6" fill={second.color}/>
    </svg>
    <div>
      <h3 id="question-{first.name}-{second.name}">
        "{capitalized(first.label)}, or {second.label}?"
      </h3>
      <Evidence finding={finding}/>
      if is_answerable {
        <Ask pair={pair_of(first, second)} aria-describedby="question-{first.name}-{second.name}">
          "Answer it"
        </Ask>
      }
    </div>
  </article>
}
