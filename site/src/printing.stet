// What a sheet or a round puts on paper. The style sheet hides the private words, and not the Print
// button, so they're also left off whatever is printed from the browser's menu.
import icons { Icon }
import locale
import ../../src/answers { ShownAnswer }
import ./reply_parts { OwnWords }

pub view StaffOnly() {
  <p class="paper-only staff-only">"For staff only. Keep this where visitors can't read it."</p>
}

// This goes on the end of a sentence.
pub view CopyDate() {
  var now = Clock.now()

  // A screen may stay open for days, and be printed from the browser's menu.
  task keep_time {
    loop {
      await sleep(30s)
      @now = Clock.now()
    }
  }

  <span class="paper-only">
    " This copy is from "
    <time datetime="{@now}">{locale.moment_date(@now)}</time>
    "."
  </span>
}

pub view PrintControls(edit prints_private: Bool) {
  // A browser may keep the whole page, vars and all, for Back from another site.
  task empty_on_leaving {
    run while @prints_private

    await Window.wait_for(["pagehide"])
    @prints_private = false
  }

  <div class="row screen-only print">
    <label>
      // The page would tick a tied box again after Back or a reload, but it doesn't repeat a click.
      <input
        type="checkbox"
        autocomplete="off"
        checked={@prints_private}
        on.click={@prints_private = checked}
      />
      "Print private words too"
    </label>
    <PrintButton/>
  </div>
}

pub view PrintButton() {
  <button class="screen-only" on.click={Window.print()}><Icon name={icons.printer}/>"Print"</button>
}

// A sheet and a round have to draw an answer's words with this.
pub view AnswerWords(answer: ShownAnswer, prints_private: Bool) {
  if answer.shares_words {
    <OwnWords words={answer.reply.words}/>
  } else if not answer.reply.words.is_blank() {
    <div class="private" class.screen-only={not prints_private}>
      <OwnWords words={answer.reply.words}/>
      <span class="mark"><Icon name={icons.lock}/>"Private"</span>
    </div>
    if not prints_private {
      <p class="paper-only withheld">"Private words not printed"</p>
    }
  }
}
