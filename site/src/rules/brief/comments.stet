// People's comments on the marks.
part of brief

pub fn Brief.add_comment(edit self, comment: Comment) {
  if not comment.span.fits(@sentences) { fail Refusal.outside_letter }
  @comments.push(comment)
}

pub fn Brief.resolve(edit self, comment: Comment) {
  if @comments.find(comment) is some(index) { @comments.remove(index) }
}

pub fn Brief.comments_on(self, span: Span) -> List<Comment> {
  @comments.filter(comment => comment.span.overlaps(span))
}
