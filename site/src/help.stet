import widgets/dialog
import widgets/shortcuts
import ./ledger { muscle_limit }
import ./logbook { recent_limit }
import ./meet { highest_bar }
import ./wording { joules, meters }

pub type Shortcut = jump | play | skip | help

pub const commands: List<shortcuts.Command<Shortcut>> = [
  shortcuts.Command { id: :jump, label: "Jump, or start a new meet", keys: "j" },
  shortcuts.Command { id: :play, label: "Pause, play or replay", keys: "p" },
  shortcuts.Command { id: :skip, label: "Skip to the landing", keys: "s" },
  shortcuts.Command { id: :help, label: "Show this help", keys: "?" },
]

pub view Help(on.close) {
  <dialog.Dialog aria-label="How it works" on.close={on.close()}>
    <div class="help">
      <h2 tabindex="-1" autofocus>"How it works"</h2>
      <p>
        "She has only the energy of her run, and up to {joules(muscle_limit)} of muscle work. "
        "Your job is to turn as much of it as you can into height, just as she reaches the bar."
      </p>
      <h3>"The pole"</h3>
      <p>
        "One that's too stiff throws her backward, and one that's too soft snaps or carries her into the bar. "
        "The middle bends most, so it needs the strength. The ends can be softer and lighter, which speeds up her run."
      </p>
      <h3>"The jump"</h3>
      <ul>
        <li>
          <b>"Grip. "</b>
          "A higher grip bends the pole further, and pulls her peak back toward the runway."
        </li>
        <li>
          <b>"Swing. "</b>
          "Until she swings, she braces against the pole, and her body soaks up energy. Too soon can overload the pole."
        </li>
        <li>
          <b>"Upside down. "</b>
          "This cuts her swing short. If she never gets there, she can't fold over the bar."
        </li>
        <li>
          <b>"Let go. "</b>
          "Too soon leaves energy in the pole. Too late drags the pole into the bar."
        </li>
      </ul>
      <p>
        "Her fold in the air is free, and never changes her path. The chart counts her as one body, and leaves the fold out."
      </p>
      <h3>"The meet"</h3>
      <p>
        "She has three attempts at each height, and you can move the bar until she has missed it. "
        "A jump counts if she goes over on a whole pole, and nothing but her ponytail touches the bar. "
        "There's no luck in it, and 5.25 m can be done."
      </p>
      <p>
        "After one or two misses she can pass to the height that a clearance would have brought, up to {meters(highest_bar)}. "
        "She has three attempts there, and you can move the bar again, though not back to the height that she passed. "
        "The scorecard marks that height with a dash, and it doesn't count as cleared."
      </p>
      <h3>"The logbook"</h3>
      <p>
        "It's below the chart and the controls, and keeps her latest {recent_limit} jumps and the one that set your record. "
        "A clearance shows the nearest that she or the pole came to the bar, which her peak can't tell you."
      </p>
      <ul>
        <li>
          <b>"Watch. "</b>
          "This replays the jump. It takes no attempt, and leaves your plan as it is."
        </li>
        <li>
          <b>"Use this plan. "</b>
          "This puts the jump's settings on the controls, where you can return to the plan you had."
        </li>
        <li>
          <b>"Pin. "</b>
          "The jump on show is compared with the one before it, or with one that you pin. "
          "The other's path is the pink line. Each change is this jump's figure minus the other's."
        </li>
      </ul>
      <shortcuts.Sheet commands={commands}/>
      <button class="primary" on.click={on.close()}>"Back to the runway"</button>
    </div>
  </dialog.Dialog>
}
