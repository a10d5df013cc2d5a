# Rule curve backtests

An HTTP service that replays a hydropower planner's rule curves against decades of daily inflow.
