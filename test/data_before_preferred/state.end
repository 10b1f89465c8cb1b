
2802749415 13204 22 2 9078
