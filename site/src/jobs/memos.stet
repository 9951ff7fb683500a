// The words that jobs are made from. They're all ASCII, so that a byte is a character.
// No list's size shares a factor with the number of memos, so the pairings keep changing.

pub const lines_per_memo = 4

// A ~ marks the spot in each line where a filler word would fit.
pub data Memo { subject: Text, lines: List<Text> }

fn memo(subject: Str, body: Str) -> Memo {
  Memo { subject, lines: body.lines().map(line => "{line}") }
}

pub const memos: List<Memo> = [
  memo(
    "The printer",
    """
      The upstairs printer is ~working again.
      Please ~avoid feeding it sticky labels.
      The engineer says it has ~suffered enough.
      Spare paper is ~stacked behind reception.
      """,
  ),
  memo(
    "Friday's fridge clean",
    """
      The kitchen fridge is ~emptied on Friday.
      Anything unlabeled will ~disappear.
      The purple yogurt has ~started humming.
      Its owner should ~collect it before lunch.
      """,
  ),
  memo(
    "Quarterly planning",
    """
      Thursday's meeting has ~moved to Monday.
      We will ~discuss having fewer meetings.
      Another meeting may ~follow afterward.
      Everyone should ~bring their own chair.
      """,
  ),
  memo(
    "Fire drill",
    """
      Tomorrow's fire drill is ~a surprise.
      It will ~begin shortly after eleven.
      Please ~leave your sandwiches behind.
      Wardens will ~gather beside the fountain.
      """,
  ),
  memo(
    "The office fern",
    """
      Gerald the fern is ~recovering nicely.
      Eleven people were ~watering him daily.
      There is now ~a schedule beside his pot.
      Coffee does not ~count as fertilizer.
      """,
  ),
  memo(
    "Expenses",
    """
      January expenses are ~due this afternoon.
      Every claim must ~include its receipt.
      Drawings of receipts are ~unacceptable.
      Finance would ~like the trombone explained.
      """,
  ),
  memo(
    "Welcome, Priya",
    """
      Priya has ~joined the accounts department.
      She is ~sitting beside the good window.
      Her password should ~arrive before spring.
      Someone should ~mention the broken drawer.
      """,
  ),
  memo(
    "Lost property",
    """
      Reception is ~holding fourteen umbrellas.
      Somebody has ~forgotten a single shoe.
      Unclaimed items will ~leave on Tuesday.
      The tortoise has ~returned to Marketing.
      """,
  ),
  memo(
    "The thermostat",
    """
      The thermostat is ~staying where it is.
      Both factions have ~signed the agreement.
      Blankets are ~available from Facilities.
      Negotiations will ~resume in October.
      """,
  ),
  memo(
    "Budget spreadsheet",
    """
      The final budget is ~attached below.
      It ~replaces yesterday's final budget.
      Column seventeen is ~holding it together.
      Nobody should ~touch column seventeen.
      """,
  ),
  memo(
    "Team outing",
    """
      This year's outing is ~an escape room.
      The minibus will ~depart around midday.
      Managers are ~expected to escape too.
      Dinner is ~booked for whoever gets out.
      """,
  ),
  memo(
    "Parking",
    """
      The northern lot is ~closed for painting.
      Visitors should ~park behind the bakery.
      The goose has ~claimed space nineteen.
      Security will not ~challenge the goose.
      """,
  ),
  memo(
    "Birthday cake",
    """
      There is ~chocolate cake in the kitchen.
      Margaret is ~turning another year wiser.
      Singing will ~commence around three.
      Please ~pretend the card is a secret.
      """,
  ),
  memo(
    "Software update",
    """
      Your computer will ~restart overnight.
      Several buttons have ~moved elsewhere.
      The helpdesk is ~still looking for them.
      We ~appreciate your continued patience.
      """,
  ),
  memo(
    "Stationery order",
    """
      The stationery order has ~arrived early.
      We ~requested forty boxes of staples.
      They ~delivered forty thousand instead.
      Colleagues should ~staple generously.
      """,
  ),
  memo(
    "Client visit",
    """
      Important clients are ~visiting tomorrow.
      Desks should ~appear busy but orderly.
      The dartboard is ~moving downstairs.
      The expensive biscuits are ~for guests.
      """,
  ),
]

pub const fillers: List<Text> = [
  "basically ", "literally ", "absolutely ", "apparently ", "technically ", "definitely ",
  "honestly ",
]

pub const openers: List<Text> = [
  "As I said, twice: ", "Not to nag, but: ", "FYI, FWIW, ASAP: ", "Sigh. Here we go. ",
  "OK, so, big news: ",
]

pub const asides: List<Text> = [
  " (Or so I am told.)",
  " Yes, really. Again.",
  " I know, I know.",
  " Do not ask me why.",
  " (Not my idea, OK?)",
]

pub const mumbles: List<Text> = ["um, er, well, um, ", "er, hm, oh, yes, ", "uh, so, like, um, "]

pub const interruptions: List<Text> = [
  "(hang on, that is my phone)",
  "(no, Dave, not now, I am busy)",
  "(oh, is it time for tea?)",
]

pub const stray_lines: List<Text> = [
  "milk, eggs, cat food, a new job",
  "[TO DO: say a nice thing here]",
  "Note to self: do not hit Reply All.",
  "Does anyone, in fact, read these?",
  "jjj kk ;; sorry, that was the cat",
]

pub const headers: List<Text> = [
  "-- Forwarded --\nFrom: Dave\nRe: Re: Fwd: hi",
  "DRAFT v7 (final)\nDo not send!\nAsk Jo first.",
  "Dear all,\nHi team,\nHey, um, folks,",
]

pub const footers: List<Text> = [
  "--\nSent from my phone.\nSorry for any typso.",
  "P.S. I quit.\nP.P.S. Not really.\nP.P.P.S. Maybe.",
  "Hugs,\nDave (he of Sales)\nLive, laugh, log in.",
]

// What she wrote at first, and what she had better send.
pub data Rant { subject: Text, draft: Text, reply: Text }

pub const rants: List<Rant> = [
  Rant {
    subject: "Re: Quick call?",
    draft: "A quick call?\nIt is never quick, Dave.\nIt has never been quick.",
    reply: "Sure",
  },
  Rant {
    subject: "Re: One tiny change",
    draft: "That is change no. 31.\nI have kept a list.\nThe list has an index.",
    reply: "OK",
  },
  Rant {
    subject: "Re: Free on Saturday?",
    draft: "Well, in a sense, maybe,\nbut also, on balance,\nperhaps not as such.",
    reply: "No.",
  },
  Rant {
    subject: "Re: Did you get my email?",
    draft: "I got all six of them.\nI also got your call.\nYou sit next to me.",
    reply: "Yes",
  },
  Rant {
    subject: "Re: Can you resend it?",
    draft: "Per my last email,\nand the one before it,\nit is in your inbox.",
    reply: "Done",
  },
]
