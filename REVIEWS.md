# Reviews

## 2027-01-08, of d80ba82
Unless a case says otherwise, it has the words, patterns, confusions and limits of TICKET.md's cases. Among those are DD/MM/YYYY, `$#+.##`, `#+`, a comma for a point at 3, and a limit of 10.

### Bugs, worst first
**1. An amount that was scanned right gets a decimal point in the middle, and no doubt says so.**

| Scan | Right answer | What `review` gave |
|-|-|-|
| `total $12,34,567.00` | Unchanged | `total $12.34,567.00`, with no doubt |
| `$1,00,000.00` | Unchanged | `$1.00,000.00`, with no doubt |
| `₹12,34,567.00`, with `₹#+.##` as the only code | Unchanged | `₹12.34,567.00`, with no doubt |

This is how amounts are grouped on Indian invoices. Nothing in them is misread, and NOTES.md says that a number such as 1,000.50 is protected like a known word, as `$1,234,567.00` is. The result has two decimal points, so it's no believable reading, and over a million now begins as 12.34. With a misread character, the same amount is treated better: `$12,34,5O7.00` becomes `$12,34,507.00`.

**2. A date or a code isn't mended if a comma joins it to a number, and often no doubt says so.**

| Scan | Right answer | What `review` gave |
|-|-|-|
| `31/O1/20 24,10:30` | `31/01/2024,10:30` | `31/01/20 24,10:30`, with no doubt |
| `7,31\|O1/2024`, with \| for / at 3 | `7,31/01/2024` | `7,31\|01/2024`, with no doubt |
| `12\|05\|2024,10:30`, with \| for / at 3 | `12/05/2024,10:30` | Unchanged, with no doubt |
| `31/O1/2024,10:30`, without `#+` | `31/01/2024,10:30` | Unchanged. `O1` is a doubt, with no suggestion |
| `$1O.50,3`, without `#+` | `$10.50,3` | Unchanged. `1O` is a doubt, with no suggestion |

Time stamps and comma-separated rows look like this. Each date is mended once a space sets it apart from the other number, and `31/O1/2O24,17` is mended as it is. Rule 6 gives a doubtful stretch its cheapest believable reading, rule 8 says that a date is never left half mended, and NOTES.md has 12|05|2024 as one that's mended. Even if "2024,10" were meant to be a protected number, README.md would make each of these a near miss, and none is listed as one.

### For the owner to decide
README.md or NOTES.md allows each of these, or names it as a gap. I saw each one, and each could hurt a user.
- **A decision made throughout reaches only whole doubts, though the ticket says "every other place".** For the lines `qty l`, `tota l` and `$ l,00`, "1" throughout for the first gives `qty 1`, `total` and `$ I,00`. The second is better for it, but the third is wrong until its own doubt is decided. This is the first open question in NOTES.md.
- **Two figures that were scanned right can become one, with no doubt.** `$15 20.00` becomes `$1520.00`, and `2 1/01/2024` becomes `21/01/2024`. Should a change to text with nothing broken in it always be a doubt?
- **So can a figure and one that can't be mended.** With `REF-####` as the only code, `REF-12 30.OO` becomes `REF-1230.OO`. Only `OO` is a doubt, so deciding it doesn't undo the join.
- **Mending the most pieces can cost a comma that was right.** With `#+` and `#+.##`, `31/01/2O24,lO` becomes `31/01/2024.10`, with no doubt.
- **Some dates and codes stay half mended, with no doubt.** `$11 SO.0S` becomes `$11 SO.05`. With D/M too, `31/0 1/202 4` becomes `31/01/202 4`. With "ref" listed, `REF-####`, `@@#+` and a stray space at 3, `REF-12 OS 20` becomes `REF-12 OS20`.
- **A tie holds up a whole row.** With B for 8 and for 3 at one cost, `1O 2O 4B 5O` is one doubt, and none of it is mended.
- **A word that was misread as a number is neither mended nor listed.** With "we" and "we'll" listed, and 1 for l and for I, `we'11` and `1 eat` stay, with no doubt. "What the list can't catch" doesn't name this. I also saw the ones that it does name: `modem`, `15/1/2024`, `$15 20`, `$||.||` and a name changed to a listed word.
- **`[@ ]+ LTD` can be much slower than README.md's ten seconds for 16 KB.** On one line of words in capitals that weren't listed, `correct` took 6 s for 4 KB and 26 s for 9 KB. I stopped it after 100 s for 18 KB. I couldn't get the doubling for "|x" gaps, even with 17 of them.
- **A page number that a corrected sample leaves out is learned as a mistake.** "cat\n12\nwill" for "cat\nwill" teaches "\n12" for nothing, at a cost of 3. README.md says that a passage that one text lacks teaches nothing, which held for whole sentences, apart from one quotation mark in about 150 tries.

### What I tried
I called the package from a program that isn't committed. None of this found anything more:
- About six million short scans, under random words, patterns, confusions and limits, with accents, emoji and line breaks. None panicked or took over 1.5 s. The text never depended on the order of the lists, `margin` or `max_readings`, and the doubts' places in the two texts always corresponded.
- Tens of thousands of invoice lines made from known answers, which turned up bug 2. In 60,000 more, no misread letter ran two figures together.
- Settling with negative and huge positions, with no decisions, and with empty text. Also 29,000 decisions made throughout and 4,000 exceptions over 200,000 doubts, in two orders, which gave the known answer in under 40 ms.
- Learning from a book, a ledger, the same page 30 times, reflowed and CR LF text, and unrelated texts. Then correcting with learned costs, 100,000 words and a limit of 40.
- Empty text, a byte order mark, NUL, rows of 4,000 figures, long runs of dots and bars, and limits of 0 and of the largest Int.

## 2027-01-08, second review, of cdffad8
The code is the same as in the review above, so its bugs still stand, and this one looks elsewhere. Again, a case has TICKET.md's words, confusions and limits unless it says otherwise. Each case names all of its patterns.

### Bugs, worst first
**1. A misread character runs two figures together across a stray sign, and no doubt says so.** $15 becomes $1500.

| Scan | Patterns, and one more confusion | Right answer | What `review` gave |
|-|-|-|-|
| `total $15.OO` | `$#+` and `#+`, a stray point at 4 | The point stays, and it's a doubt | `total $1500`, with no doubt |
| `$15,OO` | `$#+` and `#+`, a stray comma at 4 | The comma stays, and it's a doubt | `$1500`, with no doubt |
| `$15-2O` | `$#+`, a stray hyphen at 4 | The hyphen stays, and it's a doubt | `$1520`, with no doubt |
| `$15\|2O` | `$#+`, a stray \| at 4 | The bar stays, and it's a doubt | `$1520`, with no doubt |

A stray sign is a confusion such as "." for nothing, which is what a speck on the page needs. With their zeros read right, `$15.00`, `$15,00`, `$15-20` and `$15|20` all stay as they are, and each is listed as a near miss. Rule 11 says that a misread character never makes two figures run together that would have stayed apart without it, and it isn't limited to spaces. The exception for characters that can't be mended doesn't apply, since the change itself reads each O as 0. With a space or a tab in the sign's place, the figures do stay apart.

**2. An impossible date is changed into something that's no date, and drops out of the list.** The patterns are DD.MM.YYYY, `#+,##` and `#+`, as for a German invoice, and there's also a point for a comma at 3.

| Scan | Right answer | What `review` gave |
|-|-|-|
| `31.02.2024` | Unchanged, and listed as an impossible date | `31,02.2024`, with no doubt |
| `31.O2.2024` | `31.02.2024`, listed as an impossible date | `31,02.2024`, with no doubt |
| `12.13.2024` | Unchanged, and listed as an impossible date | `12,13.2024`, with no doubt |
| `1.10.2024` | Unchanged | `1,10.2024`, with no doubt |

A date with one wrong digit is just what `:impossible_date` is there to catch, and without `#+,##`, `31.02.2024` is left alone and listed. NOTES.md lets the gap between two numbers change to make a code. But the points were scanned right, "31,02.2024" is neither a date nor an amount, and the proofreader is never told. `31-02-2024` likewise becomes `31.02-2024`, with DD-MM-YYYY, `#+.##` and a hyphen for a point at 3. This resembles bug 1 of the review above, but has nothing to do with how amounts are grouped, so check both after a fix.

**3. With a pattern for phone numbers, one line of 291 bytes takes over three minutes.** The only pattern is `#[# -]+`, and the limit is 40, as README.md advises for learned costs. The confusions are those that demo/main.stet learns: rn for m at 2, 1 for l and O for 0 at 3, l for 1 at 7, o for c and for e at 10, a stray space at 12 and a lost space at 20. The scan is the numbers from 1 up, with single spaces between them and O for every 0.

| Numbers | Bytes | Time for `correct` |
|-|-|-|
| 1 to 25 | 65 | 0.8 s |
| 1 to 50 | 140 | 11 s |
| 1 to 100 | 291 | 208 s |

The text came out right, but it should take seconds at most. With `#+` as the pattern, the last line takes 1 ms and gives the same text. README.md says that time grows with the square of such a run, and gives ten seconds for 16 KB. Here twice the length took 19 times as long, and a table's row or a line of an index is enough.

### For the owner to decide
README.md or NOTES.md allows each of these. I saw each one, and each could hurt a user.
- **A number that was scanned right can vanish into a word, with no doubt.** With "soft" and "log" listed, "ft" and "g" not listed, and 5 for s, 1 for l and 0 for o at 2, `total 50 ft` becomes `total soft`, and `total 10 g` becomes `total log`. Should a change that removes a whole number always be a doubt?
- **An amount can get the word "I" in it, with no doubt.** With `$#+.##` as the only code, `$l,250.00` becomes `$I,250.00`. With `$##?#?(,###)?.##` instead, `$l,654.03` is a tie between 1 and I, and `$l,6 54.03` becomes `$I,6 54.03`, with no doubt.
- **A mistake that's made twice in a row teaches nothing.** Learning from "surnrner cornrna" for "summer comma" returns no confusion. Those rn still count as scanned, so "rnoon" with nine "surnrner" prices rn for m at 13, though all 19 were wrong.
- **A row that a corrected ledger lacks is sometimes learned as mistakes.** In 2 of 200 ledgers of 40 rows, it taught a stray "/" and a stray "0", or "O" and a line break for nothing.
- **A large `max_readings` is slow, and README.md doesn't say so.** With `#+`, and B for 8 at 2 and for 3 at 3, `1O 4B 2O B7` five times on a line took 56 ms for 1,000 readings and 3 s for 10,000. I stopped it after 40 s for a billion.

### What I tried
I called the package from a program that isn't committed. None of this found anything more:
- 48,000 scans made from known answers, in 16 kinds of date and code. Among them were ISO, German, American and Japanese dates, times, phone and card numbers, postcodes, euros, percentages and ISBNs. I read samples of the wrong answers that had no doubt.
- Half a megabyte of real prose and program text, with its own words listed. Clean, it got no change and no doubt. With mistakes put in, a second pass changed nothing, the text twice gave the answer twice, and each doubt's line was right.
- Russian, Greek, German and Japanese words, contractions, possessives, ligatures, and tabs, no-break spaces and thin spaces between figures.
- Learning from samples that lack a line, a header or a few words, or have two lines swapped.
- Times for rows of figures under other amount patterns, with lost digits, and with limits of up to 100. Also for 100 KB of digits, hex or comma-separated numbers with no space.
