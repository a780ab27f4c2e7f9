tree
version=v4
num_class=1
num_tree_per_iteration=1
max_feature_idx=2
objective=regression
feature_names=age balance unused
feature_infos=[18:90] [-500:9000] none

Tree=0
num_leaves=4
num_cat=0
split_feature=0 1 1
split_gain=90.5 12.25 3
threshold=30.500000000000004 -1.0000000180025095e-35 1.0000000180025095e-35
decision_type=8 2 0
left_child=2 -2 -1
right_child=1 -3 -4
leaf_value=0.5 -0.25 0.10000000000000001 2
is_linear=0
shrinkage=1


Tree=1
num_leaves=3
split_feature=0 0
threshold=inf -3
decision_type=8 10
left_child=1 -1
right_child=-2 -3
leaf_value=1 -1 0.125


Tree=2
num_leaves=1
split_feature=
threshold=
leaf_value=0.75


end of trees

feature_importances:
age=3
threshold=1
