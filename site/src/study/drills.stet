// The drilling of a join. joins.stet has its questions and answers.
part of study

pub fn Study.drill(edit self, at: Fork, is_right: Bool) {
  claim keeps_hints(old self, self)
  claim @joins.size == (old @joins).size
    and every i, join in old @joins { @joins[i].fork == join.fork }

  i = @joins.find_where(join => join.fork == at) else return
  @joins[i].streak = if is_right { min(@joins[i].streak + 1, joins.drills_needed) } else { 0 }
}
