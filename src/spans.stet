// Sets of whole numbers, written as runs.
import json { Json }

// The numbers from `first` to `last`, including both.
pub data Span { first: Int, last: Int }
pub Span is Json

pub fn Span.size(self) -> Int { @last - @first + 1 }

pub spec fn covers(spans: [Span], number: Int) -> Bool {
  any span in spans { span.first <= number <= span.last }
}

// Joins each run of consecutive numbers into one span.
pub fn spans_of(numbers: [Int]) -> List<Span> {
  claim every number: Int { covers(result, number) == numbers.has(number) }

  var spans = List<Span>()
  for number in numbers {
    invariant every span in spans { span.first <= span.last }

    if spans.last() is some(run) and run.last == number - 1 {
      spans[spans.size - 1].last = number
    } else {
      spans.push(Span { first: number, last: number })
    }
  }

  spans
}

pub fn numbers_in(spans: [Span]) -> Set<Int> {
  claim every number: Int { result.has(number) == covers(spans, number) }

  var numbers = Set<Int>()
  for span in spans {
    for number in span.first..span.last + 1 { _ = numbers.add(number) }
  }

  numbers
}

expect spans_of([]) == []
expect spans_of([4, 5, 9, 1, 2]).map(span => (span.first, span.last)) == [(4, 5), (9, 9), (1, 2)]
expect numbers_in(spans_of([4, 5, 9, 1, 2])) == Set.of([1, 2, 4, 5, 9])
