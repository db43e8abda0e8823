# Your steps, one to a line:  name | length | sounds | weight | foot
#
# length  In beats, as a whole number or a fraction.
# sounds  They share the length evenly. Write - for a silence, and put parentheses
#         around a sound that's too soft to carry an accent.
# weight  "shift" if the step ends with your weight on the other foot, or else "stay".
# foot    A step begins on your free foot, unless you write "standing" here.

step        | 1/2 | step                  | shift
stamp       | 1   | stamp                 | shift
shuffle     | 2/3 | (brush) spank         | stay
flap        | 2/3 | (brush) step          | shift
ball change | 1   | ball step             | stay
paradiddle  | 1   | dig (spank) ball heel | shift
toe         | 1/3 | toe                   | stay
hop         | 1/3 | hop                   | stay  | standing
heel drop   | 1/2 | heel                  | stay  | standing
