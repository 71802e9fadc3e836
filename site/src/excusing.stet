// The part of a planner's card that shows who has been told, and excuses people.
import calls
import icons { Icon }
import ../../src/briefing { Progress }
import ../../src/briefs { Brief }
import ../../src/employees
import ../../src/excuses
import ../../src/plan
import ./team_list { progress_words, TeamList }

pub view TeamProgress(brief: Brief, progress: Progress) {
  var is_open = false

  <div class="row tight">
    <p class="fact">
      <Icon name={icons.list_checks}/>
      <span class="progress">{progress_words(progress.told, progress.size, progress.excused)}</span>
    </p>
    <button
      class="small ghost end"
      aria-label="Who's who in {brief.name}'s team"
      aria-expanded={@is_open}
      on.click={@is_open = not @is_open}
    >
      "Who's who"<Icon name={if @is_open { icons.chevron_up } else { icons.chevron_down }}/>
    </button>
  </div>
  if @is_open {
    <p class="fact">
      <Icon name={icons.user}/>
      if progress.is_mover_told {
        "{brief.name} has been told"
      } else {
        "{brief.name} hasn't been told yet"
      }
    </p>
    <Excusing brief={brief}/>
  }
}

view Excusing(brief: Brief) {
  live team = Server.plan.team(brief.move.id)
  live namesakes = Server.employees.namesakes()
  live decision = calls.deciding_on(brief.move)

  if @team is some(team) and @namesakes is some(namesakes) {
    <TeamList mover={brief.name} team={team}>
      view about(member) {
        if namesakes.first_where(it => it.id == member.id)?.email is some(address) {
          <small>"{address}"</small>
        }
      }
      view buttons(member) {
        if member.is_excused {
          <button
            class="small ghost"
            aria-label="Withdraw {member.name}'s excuse"
            on.click={await Server.excuses.withdraw(@decision.seen, member.id)}
          >
            if member.standing is :told { "Withdraw excuse" } else { "Withdraw" }
          </button>
        } else if member.standing is :left {
          <button
            class="small"
            aria-label="Excuse {member.name}"
            on.click={await Server.excuses.add(@decision.seen, member.id)}
          >
            "Excuse"
          </button>
        }
      }
    </TeamList>
  }
}
