// What a visitor sees.
import icons { Icon }
import ../../share/problem { letter }
import ./sign_in { SignInForm }

// Each pair is a process and how long it runs for.
const sample_timeline: List<(Size, Int)> = [(0, 2), (1, 3), (2, 1), (0, 2), (3, 3)]

pub view Welcome() {
  <main class="welcome">
    <div class="stack">
      <h1>"Be the Scheduler"</h1>
      <p class="lead">"One CPU, a few processes, and you decide what runs next."</p>
      <div class="sample" aria-hidden="true">
        for i, stretch in sample_timeline key i {
          <b class="process-{stretch.0}" style.flex-grow="{stretch.1}">{letter(stretch.0)}</b>
        }
        <b class="next">"?"</b>
      </div>
      <ul>
        <li><Icon name={icons.chart_gantt}/>"Build the timeline one decision at a time."</li>
        <li><Icon name={icons.lightbulb}/>"When you slip, find out which rule you mixed up."</li>
        <li><Icon name={icons.circle_check}/>"One slip costs one mark, and no more."</li>
      </ul>
    </div>
    <SignInForm/>
  </main>
}
