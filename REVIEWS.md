# Reviews

## 2027-01-08, of d80ba82
Unless a case says otherwise, it has the words, patterns, confusions and limits of TICKET.md's cases. Among those are DD/MM/YYYY, `$#+.##`, `#+`, a comma for a point at 3, and a limit of 10.

### Bugs, worst first
**1. An amount that was scanned right gets a decimal point in the middle, and no doubt says so.**

| Scan | Right answer | What `review` gave |
|-|-|-|
| `total $12,34,567.00` | Unchanged | `total $12.34,567.00`, with no doubt |
| `$1,00,000.00` | Unchanged | `$1.00,000.00`, with no doubt |
| `₹12,34,567.00`, with `₹#+.##` as the only code | Unchanged | `₹12.34,567.00`, with no doubt |

This is how amounts are grouped on Indian invoices. Nothing in them is misread, and NOTES.md says that a number such as 1,000.50 is protected like a known word, as `$1,234,567.00` is. The result has two decimal points, so it's no believable reading, and over a million now begins as 12.34. With a misread character, the same amount is treated better: `$12,34,5O7.00` becomes `$12,34,507.00`.

**2. A date or a code isn't mended if a comma joins it to a number, and often no doubt says so.**

| Scan | Right answer | What `review` gave |
|-|-|-|
| `31/O1/20 24,10:30` | `31/01/2024,10:30` | `31/01/20 24,10:30`, with no doubt |
| `7,31\|O1/2024`, with \| for / at 3 | `7,31/01/2024` | `7,31\|01/2024`, with no doubt |
| `12\|05\|2024,10:30`, with \| for / at 3 | `12/05/2024,10:30` | Unchanged, with no doubt |
| `31/O1/2024,10:30`, without `#+` | `31/01/2024,10:30` | Unchanged. `O1` is a doubt, with no suggestion |
| `$1O.50,3`, without `#+` | `$10.50,3` | Unchanged. `1O` is a doubt, with no suggestion |

Time stamps and comma-separated rows look like this. Each date is mended once a space sets it apart from the other number, and `31/O1/2O24,17` is mended as it is. Rule 6 gives a doubtful stretch its cheapest believable reading, rule 8 says that a date is never left half mended, and NOTES.md has 12|05|2024 as one that's mended. Even if "2024,10" were meant to be a protected number, README.md would make each of these a near miss, and none is listed as one.

### For the owner to decide
README.md or NOTES.md allows each of these, or names it as a gap. I saw each one, and each could hurt a user.
- **A decision made throughout reaches only whole doubts, though the ticket says "every other place".** For the lines `qty l`, `tota l` and `$ l,00`, "1" throughout for the first gives `qty 1`, `total` and `$ I,00`. The second is better for it, but the third is wrong until its own doubt is decided. This is the first open question in NOTES.md.
- **Two figures that were scanned right can become one, with no doubt.** `$15 20.00` becomes `$1520.00`, and `2 1/01/2024` becomes `21/01/2024`. Should a change to text with nothing broken in it always be a doubt?
- **So can a figure and one that can't be mended.** With `REF-####` as the only code, `REF-12 30.OO` becomes `REF-1230.OO`. Only `OO` is a doubt, so deciding it doesn't undo the join.
- **Mending the most pieces can cost a comma that was right.** With `#+` and `#+.##`, `31/01/2O24,lO` becomes `31/01/2024.10`, with no doubt.
- **Some dates and codes stay half mended, with no doubt.** `$11 SO.0S` becomes `$11 SO.05`. With D/M too, `31/0 1/202 4` becomes `31/01/202 4`. With "ref" listed, `REF-####`, `@@#+` and a stray space at 3, `REF-12 OS 20` becomes `REF-12 OS20`.
- **A tie holds up a whole row.** With B for 8 and for 3 at one cost, `1O 2O 4B 5O` is one doubt, and none of it is mended.
- **A word that was misread as a number is neither mended nor listed.** With "we" and "we'll" listed, and 1 for l and for I, `we'11` and `1 eat` stay, with no doubt. "What the list can't catch" doesn't name this. I also saw the ones that it does name: `modem`, `15/1/2024`, `$15 20`, `$||.||` and a name changed to a listed word.
- **`[@ ]+ LTD` can be much slower than README.md's ten seconds for 16 KB.** On one line of words in capitals that weren't listed, `correct` took 6 s for 4 KB and 26 s for 9 KB. I stopped it after 100 s for 18 KB. I couldn't get the doubling for "|x" gaps, even with 17 of them.
- **A page number that a corrected sample leaves out is learned as a mistake.** "cat\n12\nwill" for "cat\nwill" teaches "\n12" for nothing, at a cost of 3. README.md says that a passage that one text lacks teaches nothing, which held for whole sentences, apart from one quotation mark in about 150 tries.

### What I tried
I called the package from a program that isn't committed. None of this found anything more:
- About six million short scans, under random words, patterns, confusions and limits, with accents, emoji and line breaks. None panicked or took over 1.5 s. The text never depended on the order of the lists, `margin` or `max_readings`, and the doubts' places in the two texts always corresponded.
- Tens of thousands of invoice lines made from known answers, which turned up bug 2. In 60,000 more, no misread letter ran two figures together.
- Settling with negative and huge positions, with no decisions, and with empty text. Also 29,000 decisions made throughout and 4,000 exceptions over 200,000 doubts, in two orders, which gave the known answer in under 40 ms.
- Learning from a book, a ledger, the same page 30 times, reflowed and CR LF text, and unrelated texts. Then correcting with learned costs, 100,000 words and a limit of 40.
- Empty text, a byte order mark, NUL, rows of 4,000 figures, long runs of dots and bars, and limits of 0 and of the largest Int.
