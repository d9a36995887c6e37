# Workout Plan Matcher
A server that collects power readings from exercise bikes, and aligns each ride with the coach's planned intervals.
