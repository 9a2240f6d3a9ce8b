// The list of things to check, such as skipped numbers.
import icons { Icon }
import ./desk
import ./wording

pub view Findings() {
  <section class="panel" aria-labelledby="findings-title">
    <h2 id="findings-title">"To check"</h2>
    if desk.findings.is_empty() {
      <p class="clear"><Icon name={icons.circle_check}/>"No numbers are skipped."</p>
    }
    <ul>
      for index, finding in desk.findings key index {
        <li>
          <button class="plain finding" on.click={desk.point_out(finding.id)}>
            <Icon name={icons.triangle_alert}/>
            <b>{wording.problem_title(finding.problem)}</b>
            <small>{wording.line_name(desk.current, finding.id)}</small>
          </button>
        </li>
      }
    </ul>
  </section>
}
