// The suggested repairs for a problem. Each is made by one press.
import icons { Icon }
import ../draft
import ../rules/color_repair/outline { kept_fill }
import ../rules/explanations { reading }
import ../rules/locks { locks_in_the_way }
import ../rules/problems { Problem }
import ../rules/repairs { Repair, repairs_for }
import ../rules/scheme { Fill, Pair, Scheme, changed_roles, hex }
import ../rules/standard
import ../viewing

const guess_note = "A guess. Check that it says what you mean."

pub view RepairButtons(problem: Problem) {
  live repairs = repairs_for(draft.intake, problem)

  <div class="repairs">
    for index, repair in @repairs key index {
      <button class="repair" on.click={draft.change(intake => repair.apply(edit intake))}>
        <Icon name={icons.wand_sparkles}/>
        <span class="what"><Description problem={problem} repair={repair}/></span>
      </button>
    }
    if @repairs.is_empty() and problem is :low_contrast(pair) { <LocksInTheWay pair={pair}/> }
  </div>
}

view LocksInTheWay(pair: Pair) {
  live roles = locks_in_the_way(draft.intake, pair)

  <div class="blocked">
    <p>"No repair was found that keeps your locked colors. To get one, unlock:"</p>
    for role in @roles {
      <button class="link" on.click={viewing.open_field(:color(role))}>
        <Icon name={icons.lock}/>{role.title}
      </button>
    }
  </div>
}

view Description(problem: Problem, repair: Repair) {
  match repair {
    :rename(name) => {
      <span>"Use “{name}”"</span>
      <small>{guess_note}</small>
    }
    :reword(line, wording) => {
      <span>"Use “{wording}”"</span>
      if not line.message.placeholders.is_empty() {
        <small>"It will read “{reading(line, wording)}”."</small>
      }
      if problem is :faulty(_, :blank) {
        <small>"A guess from your other forms. Check the grammar."</small>
      } else {
        <small>{guess_note}</small>
      }
    }
    :use_standard(line) => {
      <span>"Use the standard “{standard.wording(line)}”"</span>
      if line.message.is_counted() { <small>"This resets all of the message’s forms."</small> }
    }
    :recolor(scheme) => <Recoloring scheme={scheme}/>
  }
}

view Recoloring(scheme: Scheme) {
  roles = changed_roles(draft.intake.scheme, scheme)

  if kept_fill(draft.intake.scheme, scheme) is some(fill) { <Keeping fill={fill} scheme={scheme}/> }
  for role in roles {
    <span class="recoloring">
      "Make {role.title} {hex(scheme.color(role))}"
      <i aria-hidden="true" style.background-color={draft.intake.scheme.color(role)}></i>
      <i aria-hidden="true" style.background-color={scheme.color(role)}></i>
    </span>
  }
  <small>
    "Passes {draft.intake.limit.title} everywhere {if roles.size <= 1 { "it’s" } else { "they’re" }} used."
  </small>
}

// Shows a shape of the fill as it will be, with its words and its outline.
view Keeping(fill: Fill, scheme: Scheme) {
  kept = "Keep {fill.role.title} {hex(scheme.color(fill.role))}"

  <span class="keeping">
    if draft.intake.scheme.is_outlined(fill.role) {
      "{kept} and its outline"
    } else {
      "{kept} and outline it"
    }
    <span class="ground" aria-hidden="true" style.background-color={scheme.background}>
      <b
        style.color={scheme.color(fill.words())}
        style.background-color={scheme.color(fill.role)}
        style.border-color={scheme.color(fill.ink)}
      >
        "Aa"
      </b>
    </span>
  </span>
}
