// How to write a description. Its samples make a whole farm when they're put together.
import icons { Icon }
import extra/code_view
import widgets/dialog

table Topic  | title: Str                 | sample: Str       | words: Str {
  layout     | "Lay out the farm"         | layout_sample     | layout_words
  models     | "Name the models"          | models_sample     | models_words
  exceptions | "Make exceptions"          | exceptions_sample | exceptions_words
  figures    | "Give the figures"         | figures_sample    | figures_words
  site       | "Describe the site"        | site_sample       | site_words
  tags       | "Shorten the tags"         | tags_sample       | tags_words
  mppts      | "Check each MPPT"          | mppts_sample      | mppts_words
  datasheet  | "Copy an MPPT's datasheet" | datasheet_sample  | datasheet_words
  range      | "Give the working range"   | range_sample      | range_words
  comments   | "Add comments"             | comments_sample   | comments_words
}

const layout_sample = """
  transformer TX
    2 x inverter Central
      4 x box JB16
        16 x string PV6 of 26 x panel Aurora
  """

const layout_words = """
  Each line has a count, a kind and a model, and only the kind is needed. Indent a line under the
  one that it feeds, or join the two with “of”. Panels in a string are in series, and all else is
  in parallel. Boxes can feed boxes, and strings can go straight to an inverter. You can write
  “junction box” wherever you'd write “box”.
  """

const models_sample = """
  # Write “16 x string”, and not “string x16”.
  # Write “box JB16”, and not “box jb16”.
  """

const models_words = """
  A model's name is one word, and needs no figures. But unless it has a line of figures of its own,
  it's a mistake if it's x or X and then only digits, since the count goes first. So is one that
  differs only in capitals from a model of the same kind that has such a line. This holds after
  “use” too.
  """

const exceptions_sample = """
  except T1.INV2.JB3.S16: 25 panels
  except T1.INV1.JB1-2,4: 18 strings
  except T1.INV1.JB1-2,4: use JB20
  """

const exceptions_words = """
  Name pieces by their full tags, and give a new count or model. Exceptions apply in order, and a
  larger count repeats the last piece. Indent one under a line, with a shorter tag, to make it in
  every copy of that line. That tag must begin with a kind that the line holds directly, or with one
  that's written on that line or on a line that it's inside. Nothing goes under an exception: a line
  that's indented under one is a mistake.
  """

const figures_sample = """
  panel Aurora: power 550 W, max 1500 V
    voc 49.6 V, voc-temp -0.27 %/C, isc 14 A
    vmp 41.7 V, vmp-temp -0.35 %/C, imp 13.2 A
  string PV6: max 1500 V, max 25 A  # Its cable
  box JB16: max 1500 V, max 315 A, max 16 inputs
  box JB20: max 1500 V, max 400 A
  inverter Central: ac 800 kVA, max 1.1 MW
    min 850 V, max 1500 V, max 1250 A
  transformer TX: max 1.6 MVA
  """

const figures_words = """
  “max” states a rating. To pass, a panel needs one in V, a transformer one in kVA, and the rest in
  both V and A. Anything that lacks a rating, or a figure that its load depends on, is unchecked.
  “voc-temp” and “vmp-temp” go from −1 to −0.05 %/°C. It's a mistake if a panel's “vmp” is over its
  “voc”, or its “imp” is over its “isc”.
  """

const site_sample = "site Long Acre: cold -12 C, hot 65 C, margin 25 %"

const site_words = """
  Figures go after the colon, so the site's name can't have a %, or “margin” and then a number.
  Voltage ratings are held against Voc at the “cold” temperature, and current ratings against Isc
  plus the margin. A piece is loaded by what's beneath it, and a panel by its whole string. You get
  a caution if a string has no panels, if the strings in a box differ by over 5%, or if Vmp at the
  “hot” cell temperature is under an inverter's “min”. A caution never changes a verdict.
  """

const tags_sample = "site: short tags  # T1.INV2.JB1.S3 can become INV2.S3"

const tags_words = """
  With “short tags” among the site's figures, a piece that's alone in its parent is left out of the
  tags of everything beneath it. It's alone if its parent, which may be the site, holds nothing else
  once all exceptions are made, not even a spare. A tag still ends with the piece's own letters and
  number, and nothing is renumbered. No two pieces share a tag: if a lone box's first piece is a box,
  it stays in front of its boxes, as in JB1.JB1, and so does a transformer in front of transformers.
  Exceptions and mistakes still use full tags. Press a piece to see its full tag.
  """

const mppts_sample = """
  inverter Vine
    11 x mppt Track of 2 x PV6 of 26 x Aurora
    mppt Track  # A spare
    except MPPT5.S1: 25 panels
  """

const mppts_words = """
  An “mppt” goes only directly in an inverter, and holds strings, boxes or both. An inverter that has
  one holds only MPPTs. You get a caution if the strings on one MPPT differ by over 5%, but those on
  different MPPTs may differ freely. One that holds nothing is drawn as a spare. It counts as an MPPT
  and needs its ratings, but gets no caution. No model can be called “mppt” or “mppts”.
  """

const datasheet_sample = """
  mppt Track: max 1500 V, max 30 kW, max 2 inputs
    max 40 A   # Max. short-circuit current per MPPT
    clip 30 A  # Max. input current per MPPT
  inverter Vine: max 1500 V, max 480 A
    max 24 inputs, max 12 mppts
  """

const datasheet_words = """
  A datasheet gives two currents for each MPPT. Its maximum short-circuit current is “max” in A, past
  which it can be harmed. Its maximum input or operating current is “clip”, past which power is only
  lost. An MPPT is loaded as a box is, and borrows no figure from its inverter. An inverter's inputs
  are the strings and boxes that are plugged into it or into its MPPTs. It's overloaded if it has more
  MPPTs than its “max”, and gets a caution if it states that but holds strings or boxes directly.
  """

const range_sample = "mppt Track: min 500 V, top 1300 V  # MPPT voltage range"

const range_words = """
  An MPPT or an inverter may state “min”, “top” and “clip”. It gets a caution if any string beneath it
  has a Vmp that's under “min” when it's hot, or over “top” when it's cold, by “vmp-temp”. It gets one
  too if its working current is over “clip”. That's the sum of each string's lowest Imp, with no
  margin. A load that equals its figure is fine. If a figure is missing, the caution names it.
  """

const comments_sample = "# The strings are wired in #10 cable."

const comments_words = """
  A # begins a comment, which may hold anything. Comments and blank lines can go anywhere. But after
  other words on a line, a # that's directly followed by a digit is a mistake, as in “string #10”.
  Leave it out, or put a space after it for a comment.
  """

pub view Guide(on.close) {
  <dialog.Sheet
    class="guide"
    side={:right}
    aria-label="How to describe a farm"
    on.close={on.close()}
  >
    <header>
      <h2>"How to describe a farm"</h2>
      <button class="ghost icon" aria-label="Close the guide" on.click={on.close()}>
        <Icon name={icons.x}/>
      </button>
    </header>
    for topic in Topic.all {
      <section>
        <h3>{topic.title}</h3>
        <p>{topic.words}</p>
        <code_view.Lines
          text={topic.sample}
          title={topic.title}
          language="python"
          line_numbers={false}
        />
      </section>
    }
  </dialog.Sheet>
}
