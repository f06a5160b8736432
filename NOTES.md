# Notes

## What must always hold

### Correcting
These don't bind what I choose or type in settling.

1. Every change is made up of confusions that I listed, and the rest of my text comes back byte for byte.
2. No change costs more than my limit.
3. One digit is never changed into another, by one confusion or by several together.
4. A known word is left alone, unless it joins a broken neighbor.
5. When the best readings tie, I'm told, and that text isn't changed.
6. A doubtful stretch gets its cheapest believable reading, even one that crosses spaces.
7. A run of letters never turns into a plain number, or into part of one.
8. A date or a code that can be mended whole within my limit is never left half mended. Rule 4 comes first, so if "so" is listed, "$11 SO.0S" only becomes "$11 SO.05".
9. A number never gains a digit that the scan has no mark for.
10. The order in which I list my confusions never changes the corrected text, or which stretches are tied.
11. A misread character that the package can mend never makes two figures run together, across a space or a sign, that would have stayed apart without it.
12. A point, comma or hyphen within a figure is never changed to make a date or a code of only part of it.

### Listing doubts
13. Every close call, and every broken piece of the corrected text, lies within exactly one doubt.
14. Asking for the list never alters the corrected text, the changes or the close calls.
15. A suggestion is made of my confusions, never turns one digit into another, and isn't applied unless I choose it.

### Settling
16. Settling touches only the doubts that I decided, one by one or throughout. The rest of the corrected text comes back byte for byte.
17. An ordinary decision always gets exactly what it chose, whatever I decided throughout.
18. The order of my decisions never changes the final text, or whether the set is refused.

## Other rules
These use README.md's words, such as *piece* and *broken*. A *sign* is any character but a space, a letter, a digit or an accent, and a *plain number* has digits only.

### Words, patterns and confusions
- A word that's listed with a capital, such as London, isn't known without it.
- Straight and curly apostrophes, and composed and decomposed accents, match each other in the word list. Confusions and patterns match exactly.
- A pattern's match never begins or ends with a space. So `$? ?#+` fits "$ 10" and "10", but not " 10".
- A confusion that changes nothing is ignored.
- A change can both remove and add digits only if each of its confusions keeps the number of characters, apart from spaces. A lost digit and a stray letter may still be used together, as two confusions.

### Believable readings
- A reading is believable if it's a listed word or a pattern's match, or several with spaces between them that were put inside a broken piece. So a known word is never split, and a letter is never read as punctuation outside a word or a pattern.
- A known word that joins a broken neighbor may change too, as in "corn puter". It has to be right next to it, so "in form ation" isn't read as "information".
- Punctuation around a word can be read as part of it, as in "wi||", but isn't dropped.
- A change crosses a line break only by a confusion that lists it, such as "-\n" for nothing.

### Choosing among readings
- A *stretch* is the text that overlapping changes compete for. The readings that repair the most broken pieces come first, and cost decides among those. Only they can make a close call, and one that's over the limit never does.
- Two ways to reach the same text are one reading, at the lower cost.
- A tie holds up its whole stretch. A row of numbers is one stretch if they could be joined within the limit, even by a reading that isn't believable. So with `#+` and a B that's as likely 8 as 3, nothing in "1O 2O 4B 5O" is mended, and the row makes just one close call.

### Numbers
- A number such as 50, 3.14 or 1,000.50 is protected like a known word. Only the gap between two numbers is doubtful.
- That gap is changed if it makes a date or a code with more than digits in it, as in "REF-12 34" and "12|05|2024", or a listed word whose letters are there, as in "COVID-1 9". That counts as repairing one broken piece. "10 20" never becomes "1020".
- Nothing is inserted between two numbers that no space sets apart, except by a change that takes in both.
- "REF- 1234" and "$ 483.00" stay, since they have nothing broken in them. So with `#+`, "REF- l234" becomes "REF- 1234", which doesn't count as half mended.

### Letters and digits (rule 7)
- A run of letters doesn't become a plain number by itself, by being split or by joining a number, and no plain number swallows one. So "lO", "3 O", "qty lO 20" and "10 x 20" stay, even with `#+`. Such a run may still be read as a word, or as part of a date or a code, as in "lO/01/2024". A code of digits and spaces, such as `### ###`, isn't a plain number.
- Text with no digit left may be read as a date or a code that has no letters, if one of that reading's signs stands in the scan as it was printed. So "$lO.OO" becomes "$10.00". The sign may be inside a confusion that keeps it, such as "l." for "1.", and if a piece is split into several codes, each needs its own. There still has to be a broken piece, so "$||.||" stays, and so does "$SO.SO" if "so" is listed.
- A lone letter never becomes a word by itself if, in the scan, one point, comma or slash joins it to a digit on either side. So "$l.00" becomes "$1.00", with no rival in "$I.00". If nothing else mends it, as in "3.l", it stays broken.
- Digits with no letter among them are never read as a word.

### Lost digits (rule 9)
- A *mark* is any character but a space. It stands for one character, so | may be read as one digit, but any other digit that's read from it counts as lost, however the confusion is written. So "/" for "/1" and a space for a digit each put in a lost digit, | for "11" doesn't mend "15/|/2024", and | for "/1" doesn't mend "15|1/2024".
- A lost digit is put in only within a broken piece, or touching one. So with a lost 1, "15/l/2024" becomes "15/11/2024", but "15/1/2024" and "15/1/2O24" stay, and no lost 0 mends "15/2/2024" or "$1O.5".
- It never ends up in one run of digits with a digit of a piece that isn't broken, even if it touches a broken one. So with a lost 1, "REF-l 11" doesn't become "REF-1111", though "REF-l11" does.

### Whole repairs (rule 8)
- A date or a code *can be mended whole* if, where it stands, it would be with only its stray spaces, and also with only its misread characters. It then counts as one repair more than any reading of its parts. So "31/O1/20 24" becomes "31/01/2024", and the half-mended "31/01/20 24" is no rival to it.
- The spaces and misread signs between its digits may be taken as the first kind of mistake instead, so "31|O1|2024" and "R EF-12 05" are mended whole too.
- Where several ways to use the confusions reach one reading at its lowest cost, it's a whole repair if any of them makes it one. So "29|x02" becomes "29/02", whichever mark is stray.
- A code that's *complete* without the numbers after it doesn't take them in. It's complete if that's at least as cheap a way to read the text up to there, so "REF-l234 5" doesn't drop its l to make room for the 5.
- A cheaper code or word that overlaps may beat a whole repair, in spite of rule 8. With `REF-####` and `@@#+`, "REF-12 OS 20" becomes "REF-12 OS20".
- Cost decides between dates that have only stray spaces. With both D/M and DD/MM/YYYY, "31/0 1/202 4" becomes "31/01/202 4".
- A tie among whole repairs is still a tie. But if more than five codes tie as the cheapest for the same text, none of them is a whole repair. Nor is one for which either kind of mistake alone would make a tie among more than five codes.

### Keeping figures apart (rule 11)
- A space between two digits is closed, or a sign there dropped, only if the same date, code or word could be read from the text with its characters right. So a space isn't closed to make a plain number, or beside a date or a code that's sound without the rest. With `$#+`, "$15 2O" never becomes "$1520", since "$15 20" doesn't, and "$15.OO" never becomes "$1500". With `#+KG`, "2O 15KG" stays apart. But with `REF-####` and a stray bar, "REF-12|3O" becomes "REF-1230", as "REF-12|30" does. Each piece is still mended by itself if it can be, so with `#+`, "$1S 2O" becomes "$15 20".
- The right characters are those that the change itself reads, lost ones too. Around it, they're those of the best reading that closes no space, or of each if several tie. Where a sign is in question, that reading mustn't drop one either. So with `#+`, "REF-12 30.5O" becomes "REF-12 30.50".
- Characters that the package can't mend are taken as scanned. With no pattern that reads "30.OO" as an amount, "REF-12 30.OO" becomes "REF-1230.OO", as "REF-12 30.xx" would, though "REF-12 30.00" stays.
- A space or a sign beside a point or a comma counts as between two digits, so with `$#+(.##)?`, "$15. 2O" stays, as "$15. 20" does. A space beside another sign, as in "31/01/ 2O24", doesn't count.
- Reading a space as a point counts as closing it, and a sign counts as dropped even inside a longer confusion, such as ".O" for "0".
- A sign that's read as a digit or as another sign is a misread character, and isn't dropped. Nor are the parts of a digit, as in "()" for "0". With `$#+` and | for 1, "$1|O" becomes "$110", though "$1|0" stays as a near miss.
- A reading that runs figures together by each of its cheapest ways isn't believable. Once 100 readings of the same text have been refused, cheapest first, no more are tried.

### Keeping a figure whole (rule 12)
- A point, comma or hyphen between two digits, scanned or mended, isn't changed to make a date or a code that's joined to a further digit, before or after, by that same sign or by the one that it would become. Nor is that reading suggested. So with a comma for a point and `$#+.##`, "$12,34,567.00" and "$12,34.50" stay.
- Dropping a sign changes it, and so does dropping it and putting in another.
- The joining sign needn't be next to one of the code's own digits, so "7,$1O,OO" doesn't become "7,$10.00".
- The further digit counts as mended if any reading within the limit has a digit there, or if it's in a broken piece that the confusions could read as digits alone. So "$1,OO,OOO.OO" stays. A near miss goes by the changes that were made, and not by every reading.

### Commas between figures
- A number's comma is *loose* unless exactly three digits follow it, as in 1,250, or it's within a pattern's match. A date or a code may begin or end there, and is mended as it would be with a space after the comma, so "7,31|O1/2024" becomes "7,31/01/2024". A word or a plain number may not. Rules 11 and 12 come first.
- The comma itself is still protected, so "$880,00" stays.
- Of the codes that begin or end there, only a date may have a space between its digits closed, so "REF-12 34,50" stays.
- A comma beside a broken piece may still be misread, and that reading competes by cost with a date that ends there. With `#+.##` and no `#+`, "12|05|2O24,10" may become "12|05|2024.10", with the date as a near miss.

### Learning
- A difference of equal lengths is split into single characters, so a sample that corrects "dog" to "cat" teaches d for c, o for a and g for t. Any other difference is left out if it has more than three characters on a side.
- A passage in which no eight characters in a row agree is left out, if it has over 1,000 characters, or is well over twice as long in one text as in the other.

### Doubts
- Doubts that only touch stay apart. A doubt's line goes by the line feeds before it.
- A change that makes one listed phrase or one match, as "NewYork" to "New York" does, is no split.
- A date's *form* has any digits in its fields, one or two for `D` and `M`, and a real month's name for `MMM` and `MMMM`. No letter or digit may touch it. Text that is a real date in another of my formats, or lies within one, isn't impossible. Fitting one of my codes is no excuse, so with DD-MM-YY and `##-##-##`, "40-47-84" is a doubt.
- Where a doubt is wider than a reading, the suggestion keeps the changes that the reading doesn't overlap, and its cost includes theirs, so it may be over my limit. A change that it overlaps in part goes back to the scan.

### Near misses
- A near miss covers whole pieces, or stops at a loose comma, and every reading of it within the limit is suggested, whatever the margin.
- It never puts in a lost digit, or closes a space between digits. Whether a space is between digits goes by the reading, so "$15 SO" doesn't suggest "$1550".
- Text that's a pattern's match once corrected, or lies within one, is no near miss. That goes for a plain number too, so with `#+`, "31012024" is none, even with a lost slash.
- A plain number is suggested only if it fits a pattern, and is made from one broken run of letters that was left alone or corrected by itself, as in "qty lO". It may take in the punctuation around that run, so "|O" may suggest "10".

### Decisions
- A decision made throughout gives its text to the other doubts whatever their corrected text and suggestions are. Its own doubt gets the text even if that one is touched.
- If several decisions of a set are wrong, the error is about the first in the order that I gave them. Of two that clash, the later one is wrong. If a second one made throughout also names a doubt that's already decided, or a missing suggestion, the error gives that reason instead.
- `Fault` may gain a case, and `Decision` and `Doubt` a field with a default. A program that lists them all in a match or a pattern then needs one more arm, or a `..`.
