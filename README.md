# Vineyard Label Allowance

An HTTP service that tracks how much of a winery's wine may carry each protected name.
