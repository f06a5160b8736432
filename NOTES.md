# Notes

## What must always hold
1. Every change is made up of confusions that I listed, and the rest of my text comes back byte for byte.
2. No change costs more than my limit.
3. One digit is never changed into another, by one confusion or by several together.
4. A known word is left alone, unless it joins a broken neighbor.
5. When the best readings tie, I'm told, and that text isn't changed.
6. A doubtful stretch gets its cheapest believable reading, even one that crosses spaces.
7. A run of letters never turns into a plain number, or into part of one.
8. A date or a code that can be mended whole within my limit is never left half mended. Rule 4 comes first, so if "so" is listed, "$11 SO.0S" only becomes "$11 SO.05".
9. A number never gains a digit that the scan has no mark for.
10. The order in which I list my confusions never changes the corrected text, or which stretches are tied.
11. A misread character that the package can mend never makes two figures run together, across a space or a sign, that would have stayed apart without it.
12. Every close call, and every broken piece of the corrected text, lies within exactly one doubt.
13. Settling touches only the doubts that I decided, one by one or throughout. The rest of the corrected text comes back byte for byte.
14. Asking for the list never alters the corrected text, the changes or the close calls.
15. A suggestion is made of my confusions, never turns one digit into another, and isn't applied unless I choose it.
16. The order of my decisions never changes the final text, or whether the set is refused.
17. An ordinary decision always gets exactly what it chose, whatever I decided throughout.
18. A set with no marked decision settles exactly as it did before decisions could be marked.
19. A point, comma or hyphen within a figure is never changed to make a date or a code of only part of it.

Rules 1 to 11 and 19 are about correcting. They don't bind what I choose or type in settling.

## Other rules
- The cost limit applies to each change by itself, so a page with many mistakes gets as many repairs as a page with one.
- A number such as 50, 3.14 or 1,000.50 is protected like a known word. Only the gap between two numbers is doubtful.
- A number's comma is *loose* unless exactly three digits follow it. A date or a code may begin or end there, though a word or a plain number may not. The comma itself is still protected, so "$880,00" stays.
- A comma beside a broken piece may still be misread, and that reading competes by cost with a date that ends there. With `#+.##` and no `#+`, "12|05|2O24,10" may become "12|05|2024.10", with the date as a near miss.
- A *piece* is a listed word, a pattern's match, or else a run of letters and digits. It's *broken* unless it's listed, fits a pattern, is a number, or is the s of a possessive.
- The gap between two numbers is changed if that makes a date or a code with more than digits in it, as in REF-12 34 and 12|05|2024. So is one in a listed word whose letters are there, as in "COVID-1 9". That counts as repairing one broken piece. 10 20 never becomes 1020.
- A digit that the scan has no mark for is put in only within a broken piece, or touching one, however the confusion is written. A space is no mark. It never ends up in one run of digits with a digit of a piece that isn't broken, even if it touches a broken one. So with a lost 1, "REF-l 11" doesn't become "REF-1111", though "REF-l11" does.
- A mark stands for one character, and any other digit that's read from it counts as lost. So | for "11" doesn't mend "15/|/2024", and | for "/1" doesn't mend "15|1/2024".
- A space between two digits is closed only if the same date, code or word could be read from the text with its characters right. Those are the characters that the change itself reads, lost ones too, and around it those of the best reading that closes no space, or of each if several tie. So with `#+`, "REF-12 30.5O" becomes "REF-12 30.50". A reading that fails this by each of its cheapest ways isn't believable. Once 100 readings of the same text have failed it, cheapest first, no more are tried.
- Characters that the package can't mend are taken as scanned, so rule 11 doesn't cover them. With no pattern that reads "30.OO" as an amount, "REF-12 30.OO" becomes "REF-1230.OO", as "REF-12 30.xx" would, though "REF-12 30.00" stays.
- A space beside a point or a comma counts as between two digits, and reading a space as a point counts as closing it. So with `$#+(.##)?`, "$15. 2O" stays, as "$15. 20" does. A space beside another sign, as in "31/01/ 2O24", doesn't count.
- A sign between two digits is dropped on the same terms as a space is closed, and the reading around it mustn't drop one either. That goes for a sign beside a point or a comma, and for one inside a longer confusion, such as ".O" for "0". The parts of a digit, as in "()" for "0", aren't dropped.
- A sign that's read as a digit or as another sign is a misread character, and isn't dropped. With `$#+` and | for 1, "$1|O" becomes "$110", though "$1|0" stays as a near miss.
- For rule 19, dropping a sign changes it, and so does dropping it and putting in another. The joining sign needn't be next to one of the code's own digits, so "7,$1O,OO" doesn't become "7,$10.00".
- The further digit counts as mended if any reading within the limit has a digit there, or if it's in a broken piece that the confusions could read as digits alone. So "$1,OO,OOO.OO" stays. A near miss goes by the changes that were made, and not by every reading.
- Nothing is inserted between two numbers that no space sets apart, except by a change that takes in both.
- A word that's listed with a capital, such as London, isn't known without it.
- Straight and curly apostrophes, and composed and decomposed accents, match each other in the word list. Confusions and patterns match exactly.
- A reading is believable if it's a listed word or a pattern's match, or several with spaces between them that were put inside a broken piece. So a known word is never split, and a letter is never read as punctuation outside a word or a pattern.
- A known word that joins a broken neighbor may change too, as in "corn puter". It has to be right next to it, so "in form ation" isn't read as "information".
- A plain number can't swallow a run of letters either, so "10 x 20" never becomes 1020. A code of digits and spaces, such as `### ###`, isn't a plain number.
- A pattern's match never begins or ends with a space. So `$? ?#+` fits "$ 10" and "10", but not " 10".
- Digits with no letter among them are never read as a word.
- The sign that lets text with no digit be read as a date or a code may be inside a confusion that keeps it, such as "l." for "1.". If a piece is split into several codes, each needs its own. There still has to be a broken piece, so $||.|| stays, and so does $SO.SO if "so" is listed.
- A change can both remove and add digits only if each of its confusions keeps the number of characters, apart from spaces.
- Punctuation around a word can be read as part of it, as in "wi||", but isn't dropped.
- A change crosses a line break only by a confusion that lists it, such as "-\n" for nothing.
- A *stretch* is the text that overlapping changes compete for. The readings that repair the most broken pieces come first, and cost decides among those. Only they can make a close call, and a tie leaves the whole stretch alone.
- A tie holds up its whole stretch, even a row of numbers, which is one stretch if they could be joined within the limit, even by a reading that isn't believable. With `#+` and a B that's as likely 8 as 3, nothing in "1O 2O 4B 5O" is mended. Such a row makes just one close call.
- A date or a code *can be mended whole* if, where it stands, it would be with only its stray spaces, and also with only its misread characters. It then counts as one repair more than any reading of its parts. The spaces and misread signs between its digits may be taken as the first kind instead, so 31|O1|2024 and "R EF-12 05" are mended whole too.
- Where several ways to use the confusions reach one reading at its lowest cost, it's a whole repair if any of them makes it one. So "29|x02" becomes "29/02", whichever mark is stray.
- A cheaper code or word that overlaps may beat a whole repair, in spite of rule 8. With `REF-####` and `@@#+`, "REF-12 OS 20" becomes "REF-12 OS20".
- Cost decides between dates that have only stray spaces. With both D/M and DD/MM/YYYY, "31/0 1/202 4" becomes "31/01/202 4".
- "REF- 1234" and "$ 483.00" stay, since they have nothing broken in them. So with `#+`, "REF- l234" becomes "REF- 1234", which doesn't count as half mended.
- A tie among whole repairs is still a tie. But if more than five codes tie as the cheapest for the same text, none of them is a whole repair. Nor is one for which either kind of mistake alone would make a tie among more than five codes.
- A code is *complete* without the numbers after it if that's at least as cheap a way to read the text up to there. So "REF-l234 5" doesn't drop its l to make room for the 5.
- Two ways to reach the same text are one reading, at the lower cost. A reading over the limit never makes a close call.
- A confusion is refused if it does more to digits than add some or drop some, or if it has as many characters on each side, spaces aside, and a different digit in some digit's place. A lost digit and a stray letter may still be used together, as two confusions.
- A confusion that changes nothing is ignored.
- Learning takes a rewording for misreadings. A sample that corrects "dog" to "cat" teaches d for c, o for a and g for t.
- Learning splits a difference of equal lengths into single characters. It leaves out any other that has more than three characters on a side. It also leaves out a passage in which no eight characters in a row agree, if it has over 1,000 characters, or is well over twice as long in one text as in the other.
- Doubts that only touch stay apart. A doubt's line goes by the line feeds before it.
- A change that makes one listed phrase or one match, as "NewYork" to "New York" does, is no split.
- A date's *form* has any digits in its fields, one or two for `D` and `M`, and a real month's name for `MMM` and `MMMM`. No letter or digit may touch it. Text that is a real date in another of my formats, or lies within one, isn't impossible. Fitting one of my codes is no excuse, so with DD-MM-YY and `##-##-##`, "40-47-84" is a doubt.
- Where a doubt is wider than a reading, the suggestion keeps the changes that the reading doesn't overlap, and its cost includes theirs, so it may be over my limit. A change that it overlaps in part goes back to the scan.
- Text with no letter or digit in it is no near miss, so $||.|| isn't in the list at all.
- A near miss covers whole pieces, or stops at a loose comma, and every reading of it within the limit is suggested, whatever the margin. Whether a space is between digits goes by the reading, so "$15 SO" doesn't suggest "$1550".
- A plain number is suggested only if it fits a pattern. It's made from one run of letters, with any punctuation around it, so "|O" may suggest "10".
- A plain number that fits a pattern is a match like any other. So with `#+`, "31012024" is no near miss, even with a lost slash.
- If several decisions of a set are wrong, the error is about the first in the order that I gave them.
- A decision made *throughout* gives its own doubt's text to every other doubt whose scanned text is the same byte for byte, whatever that doubt's corrected text and suggestions are. What goes in isn't looked at again.
- It reaches only whole doubts. With "1" for "l" throughout, "tota l" still ends as "total" and not "tota 1", and an l in a wider doubt is left to that doubt.
- It skips a doubt that has an ordinary decision, and one that a letter, a digit or an accent touches in the scan. Its own doubt gets the text even if that one is touched.
- Two decisions made throughout for the same scanned text refuse the set, even if they agree, and the error names the later one. If that one also names a doubt that's already decided, or a missing suggestion, the error gives that reason instead.
- `Fault` may gain a case, and `Decision` and `Doubt` a field with a default. A program that lists them all in a match or a pattern then needs one more arm, or a `..`.
